// Where a technician corrects a lot's weight or its details.
import calls
import editing { Draft }
import widgets/dialog
import ../../src/lots { LotPage }
import ../../src/stock
import ./layout { DialogButtons, Field }
import ./wording

pub view ReweighButton(lot: LotPage) {
  // The lot is weighed before the dialog is opened, so this has to be watching by then.
  live decision = calls.deciding_on(lot.grams)
  var is_open = false

  <button class="ghost" on.click={@is_open = true}>"Reweigh"</button>
  if @is_open {
    <dialog.Dialog aria-label="Reweigh the lot" on.close={@is_open = false}>
      <form
        on.submit={
          await Server.stock.reweigh(lot.id, @decision.seen, form)
          @is_open = false
        }
      >
        <h2>"Reweigh {lot.details.code}"</h2>
        <p class="muted">
          "The books say {wording.grams(lot.grams)}. Count any seed that's in packets of an order which isn't marked as packed yet."
        </p>
        if lot.ticked_grams is some(grams) and grams > 0 {
          <p class="alert">"{wording.grams(grams)} of this lot is in ticked packets."</p>
        }
        <Field label="Weight (g)" name="grams" inputmode="numeric" required autofocus/>
        <Field label="Reason (optional)" name="reason" placeholder="Spill, sample, stocktaking…"/>
        <DialogButtons accept="Save the weight" on.cancel={@is_open = false}/>
      </form>
    </dialog.Dialog>
  }
}

pub view EditLotDialog(lot: LotPage, on.close) {
  var draft = Draft.of(lot.details)

  <dialog.Dialog aria-label="Edit the lot" on.close={on.close()}>
    <form
      edits={edit @draft}
      key={lot.id}
      on.submit={
        await Server.stock.update(lot.id, form)
        await on.close()
      }
    >
      <h2>"Edit the lot"</h2>
      <div class="fields">
        <Field label="Lot code" value={edit @draft.code} required/>
        <Field label="Harvest year" value={edit @draft.harvest_year} inputmode="numeric" required/>
        <Field
          label="Seeds per gram"
          value={edit @draft.seeds_per_gram}
          inputmode="numeric"
          required
        />
        <Field label="Shelf (optional)" value={edit @draft.shelf}/>
      </div>
      <label><input type="checkbox" checked={edit @draft.is_closed}/> "Closed to new orders"</label>
      <DialogButtons accept="Save" on.cancel={on.close()}/>
    </form>
  </dialog.Dialog>
}
