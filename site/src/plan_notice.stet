// Tells someone who is changing an order whether it still fits its field plan.
import editing { Draft }
import ../../share/blocks
import ../../share/blocks { BlockCount, NamedPlots }
import ../../src/ordering { Listing, Request }

pub view PlanNotice(draft: Draft<Request>, catalog: List<Listing>, block_count: BlockCount) {
  <div class="plan-notice" role="status">
    if blocks.misfit(typed_plots(draft, catalog), block_count) is some(reason) {
      <p class="alert danger">"This doesn't fit the field plan. {reason}"</p>
    } else {
      <p class="muted">
        "This order has a field plan of {block_count.with_noun("block", "blocks")}. A variety whose counts change gives up its plot numbers."
      </p>
    }
  </div>
}

// This leaves out a variety whose plots aren't all filled in yet.
fn typed_plots(draft: Draft<Request>, catalog: [Listing]) -> List<NamedPlots> {
  var varieties = List<NamedPlots>()
  for item in draft.items {
    listing = catalog.first_where(it => it.variety_id == item.variety_id.text()) else continue
    if item.plots.value() is some(plots) {
      varieties.push(NamedPlots { name: listing.name, plots })
    }
  }

  varieties
}
