// Where a technician corrects a lot's weight. The lot is weighed before the dialog is opened, so
// the server is sent the weight that its screen first showed, and stops them if that has changed.
import calls { CallError, Seen }
import widgets/dialog
import ../../share/reweighing
import ../../src/lots { LotPage }
import ../../src/seed { Grams, Remark }
import ../../src/stock
import ./layout { DialogButtons, Field }
import ./wording

// `change_count` is the server's `State.weight_change_count` for the lot.
data Weight { grams: Int, change_count: Int }

fn weight_of(lot: LotPage) -> Weight {
  Weight { grams: lot.grams, change_count: lot.weight_change_count }
}

// The weight that the server has once it has saved a reweighing that started from this one.
fn Weight.reweighed(self, grams: Int) -> Weight {
  Weight { grams, change_count: @change_count + Int(reweighing.counts_as_change(grams - @grams)) }
}

// Each lot's weight as its screen first showed it, or as of the last stop or reweighing, by its id.
// `calls.deciding_on` wouldn't do, since it forgets a change at another screen or another save.
var seen_weights: Map<Text, Weight> = Map()

// Remembers the lot's weight if this is the first sight of it, and returns the one that's
// remembered.
fn remember(lot: LotPage) -> Weight { @seen_weights.get_or_insert(lot.id, weight_of(lot)) }

// A lot's screen draws this for everyone, since a researcher may be made a technician after they've
// seen the lot.
pub view Reweighing(lot: LotPage, may_reweigh: Bool) {
  task remember_first_weight { _ = remember(lot) }

  if may_reweigh { <ReweighButton lot={lot}/> }
}

view ReweighButton(lot: LotPage) {
  var is_open = false

  fn reweigh(grams: Grams, reason: Remark) {
    (id, seen) = (copy lot.id, remember(lot))

    // allow(unchecked-edit): This is the weight that they started from.
    (seen_grams, count) = (Seen.of(seen.grams), Seen.of(some(seen.change_count)))
    await Server.stock.reweigh(id, seen_grams, grams, reason, seen_change_count: count) catch stop {
      if stop.code != "changed_elsewhere" { fail stop }

      // They start afresh from the weight that they're told, which may be later than the refusal's.
      now = await Server.lots.one(id) catch _ { fail stop }
      @seen_weights[id] = weight_of(now)
      fail CallError { ..stop, message: reweighing.describe_stop(seen.grams, now.grams) }
    }

    // The screen won't do here, since it may have someone else's change by now.
    @seen_weights[id] = seen.reweighed(grams)
    @is_open = false
  }

  <button class="ghost" on.click={@is_open = true}>"Reweigh"</button>
  if @is_open {
    <dialog.Dialog aria-label="Reweigh the lot" on.close={@is_open = false}>
      <form on.submit={await reweigh(form)}>
        <h2>"Reweigh {lot.details.code}"</h2>
        <p class="muted">
          "The books say {wording.grams(lot.grams)}. Count any seed that's in packets of an order which isn't marked as packed yet."
        </p>
        if lot.ticked_grams is some(grams) and grams > 0 {
          <p class="alert">"{wording.grams(grams)} of this lot is in ticked packets."</p>
        }
        <Field label="Weight (g)" name="grams" inputmode="numeric" required autofocus/>
        <Field label="Reason (optional)" name="reason" placeholder="Spill, sample, stocktaking…"/>
        <DialogButtons accept="Save the weight" on.cancel={@is_open = false}/>
      </form>
    </dialog.Dialog>
  }
}
