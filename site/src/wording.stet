// How figures are written, so that every screen writes them alike.
import locale
import time
import ../../share/packets { Percent }

pub fn grams(weight: Int) -> Text { "{weight.with_commas()} g" }

pub fn signed_grams(change: Int) -> Text {
  if change < 0 { "−{grams(-change)}" } else { "+{grams(change)}" }
}

pub fn percent(share: Percent) -> Text { "{locale.number(share)}%" }

// The date on this device.
pub fn today() -> time.Date { locale.local_date(Clock.now()) else time.date(Clock.now()) }
