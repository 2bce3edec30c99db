// Ticking off each variety at the scale.
import calls { Seen }
import icons { Icon }
import ../../src/order { Batch }
import ../../src/packing
import ../../src/sheet { Line }
import ./wording

// Whether a variety fits its lot, and its packets hold no seed of another.
pub fn can_be_weighed(line: Line) -> Bool {
  has_other_seed = line.tick is :outdated(_, weighed) and weighed.lot_id != line.lot_id
  line.shortage is none and not has_other_seed
}

// Whether its tick is outdated, though its lot and weights are again those that it was weighed at.
pub fn has_changed_back(line: Line) -> Bool {
  line.tick is :outdated(_, weighed)
    and weighed.lot_id == line.lot_id
    and weighed.packets == line.packets
}

pub view TickButton(number: Int, line: Line, batch: Batch) {
  live is_weighed = line.tick is :weighed

  <button
    class="tick"
    aria-label="{line.variety} is weighed"
    aria-pressed={@is_weighed}
    on.click={
      // allow(unchecked-edit): ChangeWarning stops them if the weights or the numbers change.
      (seen, seen_numbers) = (Seen.of(batch), Seen.of(line.numbers))
      if @is_weighed {
        await Server.packing.clear_tick(number, line.variety_id, seen)
      } else {
        await Server.packing.tick(number, line.variety_id, seen, seen_numbers: seen_numbers)
      }
    }
  >
    <Icon name={if @is_weighed { icons.circle_check } else { icons.circle }}/>"Weighed"
  </button>
}

pub view OutdatedTick(number: Int, line: Line, lot_code: Str, weighed: Batch) {
  live weights = wording.packets(weighed.packets)

  <div class="alert warning outdated">
    <p>
      if not can_be_weighed(line) {
        <strong>"Empty these packets back into lot {lot_code}."</strong>
      } else if has_changed_back(line) {
        <strong>"Check these packets, and tick them off again."</strong>
      } else {
        <strong>"Weigh these again."</strong>
      }
      if has_changed_back(line) {
        " Their weights or lot changed after they were weighed, so they may have been emptied."
      } else {
        " They were weighed as {@weights} from lot {lot_code}, which is no longer right."
      }
    </p>
    // allow(unchecked-edit): Emptied packets void any tick at these weights, and others are refused.
    <button on.click={await Server.packing.clear_tick(number, line.variety_id, Seen.of(weighed))}>
      "I've emptied them"
    </button>
  </div>
}
