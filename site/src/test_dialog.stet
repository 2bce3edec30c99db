// Where a technician enters a germination test, and sees what it will do to the open orders.
import time
import widgets/dialog
import ../../share/packets { Percent }
import ../../src/lots { LotPage, Waiting }
import ../../src/stock
import ./layout { DialogButtons, Field }
import ./wording

pub view TestDialog(lot: LotPage, on.close) {
  var today = wording.today()
  var germination: Percent? = none
  var tested_on: time.Date? = wording.today()

  <dialog.Dialog aria-label="Germination test" on.close={on.close()}>
    // allow(unchecked-edit): This form only adds a test, and suggests today's date.
    <form
      on.submit={
        await Server.stock.record_test(lot.id, form)
        await on.close()
      }
    >
      <h2>"Germination test of {lot.details.code}"</h2>
      <div class="fields">
        <Field
          label="Germination (%)"
          name="germination"
          value={edit @germination}
          inputmode="decimal"
          required
          autofocus
        />
        <Field
          label="Tested on"
          name="tested_on"
          type="date"
          value="{@today}"
          required
          on.input={@tested_on = time.Date.parse(value)}
        />
      </div>
      if @tested_on is some(date) and date < lot.latest_test.tested_on {
        <p class="alert">"There's a later test, so this one will only go in the history."</p>
      } else if @germination is some(share) and not lot.waiting.is_empty() {
        <Preview lot={lot} germination={share}/>
      }
      <DialogButtons accept="Save the test" on.cancel={on.close()}/>
    </form>
  </dialog.Dialog>
}

view Preview(lot: LotPage, germination: Percent) {
  live afterward = Server.lots.waiting_at(lot.id, germination)

  waiting = @afterward else return
  short_count = waiting.count(order => not order.fits)

  <div class="preview">
    <p class="alert" class.danger={short_count > 0} class.success={short_count == 0} role="status">
      if short_count == 0 {
        "At {wording.percent(germination)}, every open order fits."
      } else {
        "At {wording.percent(germination)}, {wording.no_longer_fit(short_count)}."
      }
    </p>
    <ul class="list">
      for i, order in waiting key i {
        <Change order={order} was={lot.waiting.first_where(it => it.name == order.name)?.grams}/>
      }
    </ul>
  </div>
}

view Change(order: Waiting, was: Int?) {
  name = order.name else return

  <li>
    <div>"No. {name.number}, {name.trial}"</div>
    if not order.fits { <span class="badge danger">"Won't fit"</span> }
    <span class="number">"{wording.grams_if_any(was)} → {wording.grams_if_any(order.grams)}"</span>
  </li>
}
