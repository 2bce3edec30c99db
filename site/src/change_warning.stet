// An order's screen follows each test and change, so a technician who is busy at the scale could
// tick or pack weights or plot numbers that they never saw. This stops them until they've read what
// has changed. `calls.deciding_on` wouldn't do, since it forgets a change after ten minutes or
// another screen.
import widgets/dialog
import ../../src/sheet { Line }
import ./changes
import ./sightings

pub view ChangeWarning(number: Int, lines: List<Line>) {
  live seen = sightings.of_order(number)
  live found = changes.since(@seen, lines)
  live has_new_packets = not @found.to_packets.is_empty()
  live has_new_numbers = not @found.to_plot_numbers.is_empty()
  live subject = subject_of(@has_new_packets, @has_new_numbers)

  if not @has_new_packets and not @has_new_numbers { return }

  <dialog.AlertDialog
    aria-label="The {@subject} have changed"
    on.close={sightings.start_afresh(number, lines)}
  >
    // The button doesn't get the focus, or a key that was meant for a tick would press it.
    <h2 tabindex="-1" autofocus>"The {@subject} have changed since you saw them"</h2>
    if @has_new_packets {
      <p class="muted">"If you've weighed out any of these packets, empty them."</p>
    }
    if @has_new_numbers {
      <p class="muted">"If you've labeled any packets with their old numbers, label them again."</p>
    }
    <ul class="changes">
      for i, sentence in @found.to_packets + @found.to_plot_numbers key i { <li>{sentence}</li> }
    </ul>
    <footer>
      <button class="primary" on.click={sightings.start_afresh(number, lines)}>
        "Use the new {@subject}"
      </button>
    </footer>
  </dialog.AlertDialog>
}

table subject_of(has_new_packets: Bool, has_new_numbers: Bool) -> Str {
  _     | false => "weights"
  false | true  => "plot numbers"
  true  | true  => "weights and plot numbers"
}
