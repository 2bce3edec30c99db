// How an order differs from what a technician has seen of it, in the words of their warning.
// Throughout, `was` is a line as it was shown, and `line` is today's for the same variety.
import ../../src/sheet { Line }
import ./sightings { ShownLine, ShownWeights, Sighting }
import ./wording

// These are sentences, and none comes twice.
pub data Changes { to_packets: List<Text>, to_plot_numbers: List<Text> }

pub fn since(seen: [Sighting], lines: [Line]) -> Changes {
  today = Map.of(lines, line => (line.variety_id, line))
  var to_packets = Set<Text>(), to_plot_numbers = Set<Text>()
  for sighting in seen {
    for was in sighting.lines {
      line = today.get(was.variety_id) else {
        to_packets.add("{was.variety} has been taken out.")
        continue
      }

      if old_packets(was, line, seen) is some(sentence) { to_packets.add(sentence) }
      if old_plot_numbers(was, line) is some(sentence) { to_plot_numbers.add(sentence) }
    }
  }

  added = lines.filter(line => seen.any(sighting => not sighting.has_variety(line.variety_id)))
  Changes {
    to_packets: to_packets.keys() + added.map(line => "{line.variety} has been added."),
    to_plot_numbers: to_plot_numbers.keys(),
  }
}

// Each of the functions below returns none if there's nothing to tell.

// The labels and the map show no weights, so what they showed is told of by its plots. That's left
// out if the order's screen showed those plots too, since their weights are told of.
fn old_packets(was: ShownLine, line: Line, seen: [Sighting]) -> Text? {
  if was.weights is some(weights) { return old_weights(was.variety, weights, line) }
  if line.plots == was.plots or seen.any(sighting => sighting.has_weights_for(was)) { return none }
  rows = was.plots.map(it => "{it.count.with_noun("plot", "plots")} of {wording.plots(it)}")
  "{was.variety} was for {rows.join("; ")}."
}

fn old_weights(variety: Str, weights: ShownWeights, line: Line) -> Text? {
  if line.lot_id == weights.lot_id and line.packets == weights.packets { return none }
  packets = weights.packets else return "{variety} had no weights, and now has."
  "{variety} was {wording.packets(packets)} from lot {weights.lot_code}."
}

fn old_plot_numbers(was: ShownLine, line: Line) -> Text? {
  if line.numbers == was.numbers { return none }
  if was.numbers.is_empty() { return "{was.variety} had no plot numbers, and now has." }
  rows = was.numbers.map(numbers => wording.plot_numbers(numbers).lower_ascii())
  "{was.variety} had {rows.join("; ")}."
}
