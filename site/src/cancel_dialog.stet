// Canceling an order, which gives its seed back to the lots.
import calls
import widgets/dialog
import ../../src/ordering
import ../../src/orders { Summary }
import ./layout { Field }

pub view CancelButton(summary: Summary) {
  live decision = calls.deciding_on(summary)
  var is_asking = false

  <button class="ghost" on.click={@is_asking = true}>"Cancel the order"</button>
  if @is_asking {
    <dialog.Dialog aria-label="Cancel the order?" on.close={@is_asking = false}>
      <form on.submit={await Server.ordering.cancel(@decision.seen, form)}>
        <h2>"Cancel order {summary.number}?"</h2>
        <p class="muted">"Its seed is freed for other orders. This can't be undone."</p>
        <Field label="Reason (optional)" name="reason" autofocus/>
        <footer>
          <button type="button" on.click={@is_asking = false}>"Keep it"</button>
          <button class="danger">"Yes, cancel it"</button>
        </footer>
      </form>
    </dialog.Dialog>
  }
}
