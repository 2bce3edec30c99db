// The people, seed and steps that the scenes share.
import test_tabs { BrowserTab, css }
import time
import server/scenarios { TestClient }
import ../share/packets { Percent }
import ./people { invited }
import ./seed { LotDetails }
import ./stock
import ./varieties { VarietyDetails }

pub fn technician(name: Str = "tom") -> TestClient { invited(name, :technician).0 }
pub fn researcher(name: Str = "ann") -> TestClient { invited(name).0 }

pub fn add_variety(staff: TestClient, name: Str, species: Str = "Tall fescue") -> Text {
  staff.send(Server.varieties.add(VarietyDetails { name, species }))
}

// Every scene starts on March 1, 2027.
pub fn day(text: Str) -> time.Date { time.Date.parse(text) else panic("not a date") }

// The lot has 500 seeds to the gram.
pub fn add_lot(
  staff: TestClient,
  variety_id: Str,
  code: Str,
  grams: Int,
  germination: Percent = 80,
  harvest_year: Int = 2025,
) -> Text {
  details = LotDetails { code, harvest_year, seeds_per_gram: 500 }
  staff.send(Server.stock.receive(variety_id, details, grams, germination, day("2027-01-15")))
}

pub fn record_test(staff: TestClient, lot_id: Str, germination: Percent, on: Str = "2027-03-01") {
  staff.send(Server.stock.record_test(lot_id, germination, day(on)))
}

pub fn figures(tab: BrowserTab) -> List<Text> { tab.texts(css(".stats dd")) }

pub fn rows(tab: BrowserTab) -> List<Text> { tab.texts(css("tbody tr")) }
