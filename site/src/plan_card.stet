// An order's field plan, and its owner's buttons to draw or remove one.
import calls
import icons { Icon }
import widgets/dialog
import ../../src/orders { PlanOutline }
import ../../src/planning
import ./layout { DialogButtons, Field }
import ./wording

pub view PlanCard(number: Int, plan: PlanOutline?, may_plan: Bool) {
  if plan is none and not may_plan { return }

  <div class="card row plan">
    <h2>"Field plan"</h2>
    if plan is some(drawn) {
      <p>"{wording.edition(drawn)} · {drawn.block_sizes.size.with_noun("block", "blocks")}"</p>
      if may_plan { <RemoveButton number={number} draw={drawn.draw}/> }
    } else {
      <p class="muted">"Shuffle the plots into blocks, and number each packet by its plot."</p>
    }
    if may_plan { <DrawButton number={number} plan={plan}/> }
    if plan is not none {
      <a class="button" href="/orders/{number}/map"><Icon name={icons.map}/>"Map"</a>
      <a class="button" href="/orders/{number}/field-book.csv" download="">
        <Icon name={icons.download}/>"Field book"
      </a>
    }
  </div>
}

view DrawButton(number: Int, plan: PlanOutline?) {
  live decision = calls.deciding_on(plan?.draw)
  live title = if plan is none { "Draw a plan" } else { "Draw again" }
  var is_open = false

  <button on.click={@is_open = true}><Icon name={icons.shuffle}/>{@title}</button>
  if @is_open {
    <dialog.Dialog aria-label={@title} on.close={@is_open = false}>
      <form
        on.submit={
          await Server.planning.draw(number, @decision.seen, form)
          @is_open = false
        }
      >
        <h2>{@title}</h2>
        <p class="muted">
          "Each block gets an equal share of every kind of plot, so each count has to divide by the number of blocks."
        </p>
        if plan is some(drawn) {
          <p class="alert warning">
            "Every plot is shuffled again, so throw away the paper from draw {drawn.draw}."
          </p>
        }
        <Field
          label="Blocks"
          name="block_count"
          value={plan?.block_sizes.size}
          inputmode="numeric"
          required
          autofocus
        />
        <DialogButtons accept="Draw" on.cancel={@is_open = false}/>
      </form>
    </dialog.Dialog>
  }
}

view RemoveButton(number: Int, draw: Int) {
  live decision = calls.deciding_on(draw)

  fn confirm() -> Bool {
    await dialog.confirm(
      "Remove the field plan?",
      detail: "The packets lose their plot numbers. This can't be undone.",
      accept: "Yes, remove it",
      is_destructive: true,
    )
  }

  <button
    class="ghost"
    on.click={if await confirm() { await Server.planning.remove(number, @decision.seen) }}
  >
    "Remove the plan"
  </button>
}
