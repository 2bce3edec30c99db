// An order's screen follows each test and change, so a technician who is busy at the scale could
// tick or pack weights or plot numbers that they never saw. This stops them until they've read what
// has changed. `calls.deciding_on` wouldn't do, since it forgets a change after ten minutes or
// another screen.
import widgets/dialog
import ../../src/sheet { Line }
import ./sightings { ShownLine }
import ./wording

pub view ChangedWeights(number: Int, lines: List<Line>) {
  live seen = sightings.of_order(number)
  live reweighed = describe_changes(@seen, lines)
  live renumbered = describe_each(@seen, lines, (was, now) => describe_renumbering(was, now))
  live changes = @reweighed + @renumbered
  live subject = subject_of(not @reweighed.is_empty(), not @renumbered.is_empty())

  if @changes.is_empty() { return }

  <dialog.AlertDialog
    aria-label="The {@subject} have changed"
    on.close={sightings.start_afresh(number, lines)}
  >
    // The button doesn't get the focus, or a key that was meant for a tick would press it.
    <h2 tabindex="-1" autofocus>"The {@subject} have changed since you saw them"</h2>
    if not @reweighed.is_empty() {
      <p class="muted">"If you've weighed out any of these packets, empty them."</p>
    }
    if not @renumbered.is_empty() {
      <p class="muted">"If you've labeled any packets with their old numbers, label them again."</p>
    }
    <ul class="changes">
      for i, change in @changes key i { <li>{change}</li> }
    </ul>
    <footer>
      <button class="primary" on.click={sightings.start_afresh(number, lines)}>
        "Use the new {@subject}"
      </button>
    </footer>
  </dialog.AlertDialog>
}

table subject_of(is_reweighed: Bool, is_renumbered: Bool) -> Str {
  _     | false => "weights"
  false | true  => "plot numbers"
  true  | true  => "weights and plot numbers"
}

// `describe` is given each line that was seen, and today's for that variety. Nothing is said twice.
fn describe_each(
  seen: [List<ShownLine>],
  lines: [Line],
  describe: fn(ShownLine, Line?) -> Text?,
) -> List<Text> {
  today = Map.of(lines, line => (line.variety_id, line))
  var sentences = Set<Text>()
  for earlier in seen {
    for was in earlier {
      if describe(was, today.get(was.variety_id)) is some(sentence) { sentences.add(sentence) }
    }
  }

  sentences.keys()
}

fn describe_changes(seen: [List<ShownLine>], lines: [Line]) -> List<Text> {
  added = lines.filter(
    line => seen.any(earlier => not earlier.any(was => was.variety_id == line.variety_id))
  )
  describe_each(seen, lines, (was, now) => describe_change(was, now, seen))
    + added.map(line => "{line.variety} has been added.")
}

fn describe_change(was: ShownLine, now: Line?, seen: [List<ShownLine>]) -> Text? {
  line = now else return "{was.variety} has been taken out."
  weights = was.weights else return describe_other_plots(was, line, seen)
  if line.lot_id == weights.lot_id and line.packets == weights.packets { return none }
  packets = weights.packets else return "{was.variety} had no weights, and now has."
  "{was.variety} was {wording.packets(packets)} from lot {weights.lot_code}."
}

// If the order's screen showed those plots too, they're told of by their weights.
fn describe_other_plots(was: ShownLine, line: Line, seen: [List<ShownLine>]) -> Text? {
  if line.plots == was.plots { return none }
  has_weights = seen.any(earlier => earlier.any(it => {
    it.variety_id == was.variety_id and it.plots == was.plots and it.weights?.packets is not none
  }))

  if has_weights { return none }
  rows = was.plots.map(it => "{it.count.with_noun("plot", "plots")} of {wording.plots(it)}")
  "{was.variety} was for {rows.join("; ")}."
}

fn describe_renumbering(was: ShownLine, now: Line?) -> Text? {
  if (try now).numbers == was.numbers { return none }
  if was.numbers.is_empty() { return "{was.variety} had no plot numbers, and now has." }
  rows = was.numbers.map(numbers => wording.plot_numbers(numbers).lower_ascii())
  "{was.variety} had {rows.join("; ")}."
}
