// An order's screen follows each test and change, so a technician who is busy at the scale could
// tick or pack weights or plot numbers that they never saw. This stops them until they've read what
// has changed. `calls.deciding_on` wouldn't do, since it forgets a change after ten minutes or
// another screen.
import widgets/dialog
import ../../src/sheet { Line }
import ./wording

// Each order as the technician first saw it, or saw it after their last warning, by its number.
var known: Map<Int, List<Line>> = Map()

pub view ChangedWeights(number: Int, lines: List<Line>) {
  live earlier = @known.get(number) else lines
  live reweighed = describe_changes(@earlier, lines)
  live renumbered = @earlier.filter_map(was => describe_renumbering(was, line_like(lines, was)))
  live changes = @reweighed + @renumbered
  live subject = subject_of(not @reweighed.is_empty(), not @renumbered.is_empty())

  task remember {
    if not @known.has(number) { @known[number] = lines }
  }

  if @changes.is_empty() { return }

  <dialog.AlertDialog aria-label="The {@subject} have changed" on.close={@known[number] = lines}>
    // The button doesn't get the focus, or a key that was meant for a tick would press it.
    <h2 tabindex="-1" autofocus>"The {@subject} have changed since you saw them"</h2>
    if not @reweighed.is_empty() {
      <p class="muted">"If you've weighed out any of these packets, empty them."</p>
    }
    if not @renumbered.is_empty() {
      <p class="muted">"If you've labeled any packets with their old numbers, label them again."</p>
    }
    <ul class="changes">
      for i, change in @changes key i { <li>{change}</li> }
    </ul>
    <footer>
      <button class="primary" on.click={@known[number] = lines}>"Use the new {@subject}"</button>
    </footer>
  </dialog.AlertDialog>
}

table subject_of(is_reweighed: Bool, is_renumbered: Bool) -> Str {
  _     | false => "weights"
  false | true  => "plot numbers"
  true  | true  => "weights and plot numbers"
}

fn describe_changes(earlier: [Line], lines: [Line]) -> List<Text> {
  outdated = earlier.filter_map(was => describe_change(was, line_like(lines, was)))
  added = lines.filter(line => line_like(earlier, line) is none)
  outdated + added.map(line => "{line.variety} has been added.")
}

fn line_like(lines: [Line], other: Line) -> Line? {
  lines.first_where(line => line.variety_id == other.variety_id)
}

fn describe_change(was: Line, now: Line?) -> Text? {
  line = now else return "{was.variety} has been taken out."
  if line.lot_id == was.lot_id and line.packets == was.packets { return none }
  packets = was.packets else return "{was.variety} had no weights, and now has."
  "{was.variety} was {wording.packets(packets)} from lot {was.lot_code}."
}

fn describe_renumbering(was: Line, now: Line?) -> Text? {
  if (try now).numbers == was.numbers { return none }
  if was.numbers.is_empty() { return "{was.variety} had no plot numbers, and now has." }
  rows = was.numbers.map(numbers => wording.plot_numbers(numbers).lower_ascii())
  "{was.variety} had {rows.join("; ")}."
}
