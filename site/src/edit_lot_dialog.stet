// Where a technician corrects a lot's details.
import editing { Draft }
import widgets/dialog
import ../../src/lots { LotPage }
import ../../src/stock
import ./layout { DialogButtons, Field }

pub view EditLotDialog(lot: LotPage, on.close) {
  var draft = Draft.of(lot.details)

  <dialog.Dialog aria-label="Edit the lot" on.close={on.close()}>
    <form
      edits={edit @draft}
      key={lot.id}
      on.submit={
        await Server.stock.update(lot.id, form)
        await on.close()
      }
    >
      <h2>"Edit the lot"</h2>
      <div class="fields">
        <Field label="Lot code" value={edit @draft.code} required/>
        <Field label="Harvest year" value={edit @draft.harvest_year} inputmode="numeric" required/>
        <Field
          label="Seeds per gram"
          value={edit @draft.seeds_per_gram}
          inputmode="numeric"
          required
        />
        <Field label="Shelf (optional)" value={edit @draft.shelf}/>
      </div>
      <label><input type="checkbox" checked={edit @draft.is_closed}/> "Closed to new orders"</label>
      <DialogButtons accept="Save" on.cancel={on.close()}/>
    </form>
  </dialog.Dialog>
}
