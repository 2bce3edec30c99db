// Why a reweighing is stopped, in the same words on the server and on the page.

pub fn describe_change(seen_grams: Int, grams: Int) -> Text {
  (was, now) = ("{seen_grams.with_commas()} g", "{grams.with_commas()} g")
  course = if grams == seen_grams { "from {was} and back to {now}" } else { "from {was} to {now}" }
  "This lot's weight has changed since you saw it, {course}. Weigh it again."
}
