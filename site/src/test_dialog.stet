// Where a technician enters a germination test.
import widgets/dialog
import ../../src/lots { LotPage }
import ../../src/stock
import ./layout { DialogButtons, Field }
import ./wording

pub view TestDialog(lot: LotPage, on.close) {
  var today = wording.today()

  <dialog.Dialog aria-label="Germination test" on.close={on.close()}>
    // allow(unchecked-edit): This form only adds a test, and suggests today's date.
    <form
      on.submit={
        await Server.stock.record_test(lot.id, form)
        await on.close()
      }
    >
      <h2>"Germination test of {lot.details.code}"</h2>
      <div class="fields">
        <Field label="Germination (%)" name="germination" inputmode="decimal" required autofocus/>
        <Field label="Tested on" name="tested_on" type="date" value="{@today}" required/>
      </div>
      <DialogButtons accept="Save the test" on.cancel={on.close()}/>
    </form>
  </dialog.Dialog>
}
