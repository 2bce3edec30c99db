// The form for an order. It shows the lots and the weights as the researcher types.
import drafts
import editing { Draft }
import router
import text_search
import widgets/combobox
import ../../share/blocks
import ../../share/blocks { BlockCount, Entry }
import ../../src/ordering { Item, Listing, Request }
import ../../src/planning
import ./item_fields { ItemFields }
import ./layout { Field, Shell }
import ./wording

view NewOrderScreen() at "/orders/new" in Shell {
  live catalog = await Server.ordering.catalog(none)
  var draft = Draft<Request>.blank()

  <title>"Order seed"</title>
  <header><h1>"Order seed"</h1></header>
  <form
    class="order-form"
    edits={edit @draft}
    key={1}
    on.submit={
      number = await Server.ordering.place(form)
      form.reset()
      router.push("/orders/{number}")
    }
  >
    <OrderFields draft={edit @draft} catalog={@catalog} saved={[]}/>
    <drafts.Autosave name="new order"/>
    <footer>
      <button
        type="button"
        on.click={
          form.reset()
          router.push("/")
        }
      >
        "Discard"
      </button>
      <button class="primary" disabled={@draft.items.is_empty()}>"Place the order"</button>
    </footer>
  </form>
}

view ChangeOrderScreen(number: Int) at "/orders/{number}/change" in Shell {
  live saved = await Server.ordering.editable(number)
  live catalog = await Server.ordering.catalog(number)
  live block_count = await Server.planning.block_count_of(number)
  var draft = Draft.of(@saved)

  <title>"Change order {number}"</title>
  <header><h1>"Change order {number}"</h1></header>
  <form
    class="order-form"
    edits={edit @draft}
    key={number}
    on.submit={
      await Server.ordering.change(number, form)
      router.push("/orders/{number}")
    }
  >
    <OrderFields draft={edit @draft} catalog={@catalog} saved={@saved.items}/>
    if @block_count is some(count) {
      <PlanNotice entries={typed_entries(@draft, @catalog)} block_count={count}/>
    }
    <drafts.Autosave name="order {number}"/>
    <footer>
      <button
        type="button"
        on.click={
          form.reset()
          router.push("/orders/{number}")
        }
      >
        "Discard"
      </button>
      <button class="primary" disabled={@draft.items.is_empty()}>"Save the changes"</button>
    </footer>
  </form>
}

view PlanNotice(entries: List<Entry>, block_count: BlockCount) {
  <div class="plan-notice" role="status">
    if blocks.misfit(entries, block_count) is some(reason) {
      <p class="alert danger">"This doesn't fit the field plan. {reason}"</p>
    } else {
      <p class="muted">
        "This order has a field plan of {block_count.with_noun("block", "blocks")}. A variety whose counts change gives up its plot numbers."
      </p>
    }
  </div>
}

// This leaves out a variety whose plots aren't all filled in yet.
fn typed_entries(draft: Draft<Request>, catalog: [Listing]) -> List<Entry> {
  var entries = List<Entry>()
  for item in draft.items {
    listing = catalog.first_where(it => it.variety_id == item.variety_id.text()) else continue
    if item.plots.value() is some(plots) { entries.push(Entry { name: listing.name, plots }) }
  }

  entries
}

view OrderFields(edit draft: Draft<Request>, catalog: List<Listing>, saved: List<Item>) {
  live unused = catalog.filter(listing => {
    not @draft.items.any(item => item.variety_id.text() == listing.variety_id)
  })

  // The varieties of a trial nearly always share a layout, so each starts with the last one's.
  fn add_variety(variety_id: Str) {
    layout = @draft.items.last()?.plots.value()
    edit item = @draft.items.add()
    item.variety_id.set(variety_id)
    if layout is some(plots) { item.plots.set(plots) } else { _ = item.plots.add() }
  }

  <div class="trial-fields">
    <Field label="Trial" value={edit @draft.trial_name} required autocomplete="off"/>
    <Field label="Sowing date" value={edit @draft.sow_on} type="date" required/>
    <Field label="Note for the technician (optional)" value={edit @draft.note}/>
  </div>
  for i, item in @draft.items {
    listing = catalog.first_where(it => it.variety_id == item.variety_id.text()) else continue
    <ItemFields
      all_plots={edit @draft.items[i].plots}
      is_unchanged={saved.any(
        it => it.variety_id == listing.variety_id and it.plots == item.plots.value()
      )}
      listing={listing}
      on.remove={_ = @draft.items.remove(i)}
    />
  }
  <VarietyPicker listings={@unused} on.pick={add_variety(value)}/>
}

view VarietyPicker(listings: List<Listing>, on.pick: Text) {
  var typed = ""
  live matches = listings.filter(it => text_search.contains("{it.name} {it.species}", @typed))

  // When nothing matches, Enter would otherwise send the order without that variety.
  <div class="stack tight picker" on.keydown.enter.prevent={}>
    <label for="picker">"Add a variety"</label>
    <combobox.Combobox
      id="picker"
      placeholder="Type a name or a species"
      mode={:auto_highlight}
      text={@typed}
      options={@matches[..min(@matches.size, 100)]}
      on.input={@typed = value}
      on.pick={
        @typed = ""
        on.pick(value.variety_id)
      }
    >
      view row(listing) {
        <span>{listing.name}</span>
        <small class="muted">"{listing.species} · {describe_stock(listing)}"</small>
      }
    </combobox.Combobox>
  </div>
}

fn describe_stock(listing: Listing) -> Text {
  usable = listing.offers.filter(offer => offer.room > 0 and offer.quality.germination > 0)
  most = usable.map(offer => offer.room).max() else return "none free"
  "up to {wording.grams(most)}"
}
