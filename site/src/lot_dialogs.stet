// Where a technician corrects a lot's weight or its details.
import calls { CallError, Seen }
import editing { Draft }
import widgets/dialog
import ../../share/reweighing
import ../../src/lots { LotPage }
import ../../src/seed { Grams, Remark }
import ../../src/stock
import ./layout { DialogButtons, Field }
import ./wording

data Weight { grams: Int, change_count: Int }

fn weight_of(lot: LotPage) -> Weight {
  Weight { grams: lot.grams, change_count: lot.weight_change_count }
}

// Each lot's weight as its screen first showed it, or as of the last stop or reweighing, by its id.
// `calls.deciding_on` wouldn't do, since it forgets a change at another screen or another save.
var known: Map<Text, Weight> = Map()

// The lot is weighed before the dialog is opened, so its screen calls this as it appears.
pub fn note_weight(lot: LotPage) {
  if not @known.has(lot.id) { @known[lot.id] = weight_of(lot) }
}

pub view ReweighButton(lot: LotPage) {
  var is_open = false

  fn reweigh(grams: Grams, reason: Remark) {
    (id, seen) = (copy lot.id, @known.get(lot.id) else panic("the screen has noted its lot"))

    // allow(unchecked-edit): This is the weight that they started from.
    (seen_grams, count) = (Seen.of(seen.grams), Seen.of(some(seen.change_count)))
    await Server.stock.reweigh(id, seen_grams, grams, reason, seen_change_count: count) catch stop {
      if stop.code != "changed_elsewhere" { fail stop }

      // They start afresh from the weight that they're told, which may be later than the refusal's.
      now = await Server.lots.one(id) catch _ { fail stop }
      @known[id] = weight_of(now)
      fail CallError { ..stop, message: reweighing.describe_change(seen.grams, now.grams) }
    }

    // The screen won't do here, since it may have someone else's change by now.
    @known[id] = Weight { grams, change_count: seen.change_count + Int(grams != seen.grams) }
    @is_open = false
  }

  <button class="ghost" on.click={@is_open = true}>"Reweigh"</button>
  if @is_open {
    <dialog.Dialog aria-label="Reweigh the lot" on.close={@is_open = false}>
      <form on.submit={await reweigh(form)}>
        <h2>"Reweigh {lot.details.code}"</h2>
        <p class="muted">
          "The books say {wording.grams(lot.grams)}. Count any seed that's in packets of an order which isn't marked as packed yet."
        </p>
        if lot.ticked_grams is some(grams) and grams > 0 {
          <p class="alert">"{wording.grams(grams)} of this lot is in ticked packets."</p>
        }
        <Field label="Weight (g)" name="grams" inputmode="numeric" required autofocus/>
        <Field label="Reason (optional)" name="reason" placeholder="Spill, sample, stocktaking…"/>
        <DialogButtons accept="Save the weight" on.cancel={@is_open = false}/>
      </form>
    </dialog.Dialog>
  }
}

pub view EditLotDialog(lot: LotPage, on.close) {
  var draft = Draft.of(lot.details)

  <dialog.Dialog aria-label="Edit the lot" on.close={on.close()}>
    <form
      edits={edit @draft}
      key={lot.id}
      on.submit={
        await Server.stock.update(lot.id, form)
        await on.close()
      }
    >
      <h2>"Edit the lot"</h2>
      <div class="fields">
        <Field label="Lot code" value={edit @draft.code} required/>
        <Field label="Harvest year" value={edit @draft.harvest_year} inputmode="numeric" required/>
        <Field
          label="Seeds per gram"
          value={edit @draft.seeds_per_gram}
          inputmode="numeric"
          required
        />
        <Field label="Shelf (optional)" value={edit @draft.shelf}/>
      </div>
      <label><input type="checkbox" checked={edit @draft.is_closed}/> "Closed to new orders"</label>
      <DialogButtons accept="Save" on.cancel={on.close()}/>
    </form>
  </dialog.Dialog>
}
