// Which lot a variety's packets come from. The order form uses this to show the server's choice.
import ./packets
import ./packets { Plots, Quality }

// A lot that an order could use. `room` is how many grams of it the order may have, and
// `is_current` says that the order is on it already.
pub data Offer {
  lot_id: Text,
  code: Text,
  harvest_year: Int,
  quality: Quality,
  room: Int,
  is_current: Bool = false,
}

pub fn Offer.can_fill(self, all_plots: [Plots]) -> Bool {
  // `choose` and its claims both call this, so only this claim would see a slip here.
  claim result == (packets.weight_of(all_plots, @quality) is some(grams) and grams <= @room)

  packets.grams_needed(all_plots, @quality) is some(grams) and grams <= @room
}

// An order stays on its lot if it can. Otherwise the oldest seed goes first, since it's losing its
// germination. A tie goes to the better test, and then to whichever comes first in `offers`.
pub fn choose(offers: [Offer], all_plots: [Plots]) -> Offer? {
  claim (result is none) == (every offer in offers { not offer.can_fill(all_plots) })
  claim if result is some(chosen) { offers.has(chosen) and chosen.can_fill(all_plots) }
  claim if result is some(chosen) and not chosen.is_current {
    every other in offers {
      if other.can_fill(all_plots) {
        not other.is_current and chosen.harvest_year <= other.harvest_year
      }
    }
  }

  offers
    .filter(offer => offer.can_fill(all_plots))
    .min_by(offer => (not offer.is_current, offer.harvest_year, -offer.quality.germination.units))
}
