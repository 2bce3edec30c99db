// An order's screen follows each test and change, so a technician who is busy at the scale could
// tick or pack weights that they never saw. This stops them until they've read what has changed.
// `calls.deciding_on` wouldn't do, since it forgets a change after ten minutes or another screen.
import widgets/dialog
import ../../src/sheet { Line }
import ./wording

// Each order as the technician first saw it, or saw it after their last warning, by its number.
var known: Map<Int, List<Line>> = Map()

pub view ChangedWeights(number: Int, lines: List<Line>) {
  live changes = describe_changes(@known.get(number) else lines, lines)

  task remember {
    if not @known.has(number) { @known[number] = lines }
  }

  if @changes.is_empty() { return }

  <dialog.AlertDialog aria-label="The weights have changed" on.close={@known[number] = lines}>
    // The button doesn't get the focus, or a key that was meant for a tick would press it.
    <h2 tabindex="-1" autofocus>"The weights have changed since you saw them"</h2>
    <p class="muted">"If you've weighed out any of these packets, empty them."</p>
    <ul class="changes">
      for i, change in @changes key i { <li>{change}</li> }
    </ul>
    <footer>
      <button class="primary" on.click={@known[number] = lines}>"Use the new weights"</button>
    </footer>
  </dialog.AlertDialog>
}

fn describe_changes(earlier: [Line], lines: [Line]) -> List<Text> {
  outdated = earlier.filter_map(was => describe_change(was, line_like(lines, was)))
  added = lines.filter(line => line_like(earlier, line) is none)
  outdated + added.map(line => "{line.variety} has been added.")
}

fn line_like(lines: [Line], other: Line) -> Line? {
  lines.first_where(line => line.variety_id == other.variety_id)
}

fn describe_change(was: Line, now: Line?) -> Text? {
  line = now else return "{was.variety} has been taken out."
  if line.lot_id == was.lot_id and line.packets == was.packets { return none }
  packets = was.packets else return "{was.variety} had no weights, and now has."
  "{was.variety} was {wording.packets(packets)} from lot {was.lot_code}."
}
