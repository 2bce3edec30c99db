// Says why a variety no longer fits, and offers another lot if there is one.
import ../../share/packets
import ../../src/sheet { Line }
import ../../src/shortage { Shortage }
import ./wording

pub view ShortageNotice(number: Int, line: Line, shortage: Shortage) {
  <div class="alert danger shortage">
    <p>
      <strong>{describe(line, shortage)}</strong>
      if shortage.other_lot is some(other) {
        needed = wording.grams_if_any(packets.grams_needed(line.plots, other.quality))
        " Lot {other.code} could fill them with {needed}, at {wording.percent(other.quality.germination)}."
      } else {
        " No other lot could fill them, so the order needs fewer plots, a lower rate or new seed."
      }
    </p>
    if shortage.other_lot is some(other) {
      <button on.click={await Server.shortage.move(number, line.variety_id, other.lot_id)}>
        "Move to lot {other.code}"
      </button>
    }
  </div>
}

fn describe(line: Line, shortage: Shortage) -> Text {
  batch = line.packets else return "None of lot {line.lot_code} sprouts."
  (needed, room) = (wording.grams(packets.total_grams(batch)), wording.grams(shortage.room))
  "These packets need {needed}, and lot {line.lot_code} has {room} left for them."
}
