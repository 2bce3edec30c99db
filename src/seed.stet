// What's saved about the station's seed.
import time
import unicode
import server/store
import ../share/packets { Percent, Quality, SeedsPerGram }

pub type Name = Text
  where not it.is_blank() and it.char_count() <= 60, "Enter a name of up to 60 characters."

pub type Remark = Text where it.char_count() <= 200, "Keep this to 200 characters."
pub type Year = Int where 1900 <= it <= 9999, "Enter a year, such as 2026."
pub type Grams = Int where 0 <= it <= 100_000_000, "Enter whole grams, from 0 to 100,000,000."

pub data Variety { name: Name, species: Name }

pub data VarietyIndexes { name: store.Index<Text> }

pub VarietyIndexes is store.Indexes<Text, Variety> {
  fn add_keys(edit self, _id: Text, variety: Variety) {
    @name.add_unique(unicode.name_key(variety.name))
  }
}

pub data Test { tested_on: time.Date, germination: Percent }

// The part of a lot that a technician can simply edit. A closed lot takes no new orders.
pub data LotDetails {
  code: Name,
  harvest_year: Year,
  seeds_per_gram: SeedsPerGram,
  shelf: Remark = "",
  is_closed: Bool = false,
}

// `grams` is all that's on the shelf, including what open orders are counting on.
pub data Lot { variety_id: Text, details: LotDetails, grams: Grams, latest_test: Test }

pub fn Lot.quality(self) -> Quality {
  // The code, its rules and its claims all call this, so only this claim would see a slip here.
  claim result.germination == @latest_test.germination
    and result.seeds_per_gram == @details.seeds_per_gram

  Quality { seeds_per_gram: @details.seeds_per_gram, germination: @latest_test.germination }
}

// Of two tests on one day, the later entry counts, so that a typing mistake can be corrected.
pub fn Lot.after_test(self, new_test: Test) -> Lot {
  claim if new_test.tested_on >= @latest_test.tested_on { result.latest_test == new_test }

  if new_test.tested_on < @latest_test.tested_on { return self }
  Lot { ..self, latest_test: new_test }
}

pub data LotIndexes { code: store.Index<Text>, variety: store.Index<Text> }

pub LotIndexes is store.Indexes<Text, Lot> {
  fn add_keys(edit self, _id: Text, lot: Lot) {
    @code.add_unique(unicode.name_key(lot.details.code))
    @variety.add(lot.variety_id)
  }
}

pub type Event =
  | received
  | tested(Test)
  | reweighed(reason: Remark)
  | recounted(seeds_per_gram: SeedsPerGram)
  | packed(order: Int?)  // The number is always saved, but only shown to technicians.

// One event in a lot's history. `change` is in grams, and `by` is a user's id.
pub data Entry { lot_id: Text, event: Event, change: Int, at: Moment, by: Text }

pub data EntryIndexes { lot: store.Index<Text> }

pub EntryIndexes is store.Indexes<Text, Entry> {
  fn add_keys(edit self, _id: Text, entry: Entry) { @lot.add(entry.lot_id) }
}
