// What the server and the page have to agree on, to stop a reweighing that may be outdated.

// Whether an entry in a lot's history, which gains it this many grams, adds to its count of
// changes. The page keeps that count in step after its own reweighing, or its next one would be
// stopped.
pub fn counts_as_change(gained_grams: Int) -> Bool { gained_grams != 0 }

pub fn describe_stop(seen_grams: Int, grams: Int) -> Text {
  (was, now) = ("{seen_grams.with_commas()} g", "{grams.with_commas()} g")
  course = if grams == seen_grams { "from {was} and back to {now}" } else { "from {was} to {now}" }
  "This lot's weight has changed since you saw it, {course}. Weigh it again."
}
