// The form for an order. It shows the lots and the weights as the researcher types.
import calls
import drafts
import editing { Draft }
import router
import ../../share/blocks
import ../../share/blocks { BlockCount, Entry }
import ../../src/ordering { Item, Listing, Request }
import ../../src/planning
import ./folding { Opened }
import ./item_fields { ItemFields }
import ./layout { Field, Shell }
import ./plan_notice { PlanNotice }
import ./variety_picker { VarietyPicker }

view NewOrderScreen() at "/orders/new" in Shell {
  live catalog = await Server.ordering.catalog(none)
  var draft = Draft<Request>.blank()
  var typed_name = ""

  <title>"Order seed"</title>
  <header><h1>"Order seed"</h1></header>
  <form
    class="order-form"
    edits={edit @draft}
    key={1}
    on.submit={
      variety_picker.check_picked(@typed_name)
      number = await Server.ordering.place(form)
      form.reset()
      router.push("/orders/{number}")
    }
  >
    <OrderFields draft={edit @draft} typed_name={edit @typed_name} catalog={@catalog} saved={[]}/>
    <drafts.Autosave name="new order"/>
    <footer>
      <button
        type="button"
        on.click={
          form.reset()
          router.push("/")
        }
      >
        "Discard"
      </button>
      <button class="primary" disabled={@draft.items.is_empty()}>"Place the order"</button>
    </footer>
  </form>
}

view ChangeOrderScreen(number: Int) at "/orders/{number}/change" in Shell {
  live saved = await Server.ordering.editable(number)
  live catalog = await Server.ordering.catalog(number)
  live block_count = await Server.planning.block_count_of(number)
  var draft = Draft.of(@saved)
  var typed_name = ""

  <title>"Change order {number}"</title>
  <header><h1>"Change order {number}"</h1></header>
  <form
    class="order-form"
    edits={edit @draft}
    key={number}
    on.submit={
      variety_picker.check_picked(@typed_name)
      await Server.ordering.change(number, form)
      router.push("/orders/{number}")
    }
  >
    <OrderFields
      draft={edit @draft}
      typed_name={edit @typed_name}
      catalog={@catalog}
      saved={@saved.items}
    />
    if @block_count is some(count) {
      <PlanNotice draft={@draft} catalog={@catalog} block_count={count}/>
    }
    <drafts.Autosave name="order {number}"/>
    <footer>
      <button
        type="button"
        on.click={
          form.reset()
          router.push("/orders/{number}")
        }
      >
        "Discard"
      </button>
      <button class="primary" disabled={@draft.items.is_empty()}>"Save the changes"</button>
    </footer>
  </form>
}

view OrderFields(
  edit draft: Draft<Request>,
  edit typed_name: Text,
  catalog: List<Listing>,
  saved: List<Item>,
) {
  live ordered_ids = Set.of(@draft.items.map(item => Text(item.variety_id.text())))
  live is_large = folding.is_large(@draft)
  var opened = Opened {}

  // The varieties of a trial nearly always share a layout, so each starts with the last one's.
  fn add_variety(variety_id: Str) {
    @opened.add(variety_id)
    layout = @draft.items.last()?.plots.value()
    edit item = @draft.items.add()
    item.variety_id.set(variety_id)
    if layout is some(plots) { item.plots.set(plots) } else { _ = item.plots.add() }
  }

  <div class="trial-fields">
    <Field label="Trial" value={edit @draft.trial_name} required autocomplete="off"/>
    <Field label="Sowing date" value={edit @draft.sow_on} type="date" required/>
    <Field label="Note for the technician (optional)" value={edit @draft.note}/>
  </div>
  for i, item in @draft.items {
    listing = catalog.first_where(it => it.variety_id == item.variety_id.text()) else continue
    <ItemFields
      all_plots={edit @draft.items[i].plots}
      is_unchanged={saved.any(
        it => it.variety_id == listing.variety_id and it.plots == item.plots.value()
      )}
      listing={listing}
      is_order_large={@is_large}
      opened={edit @opened}
      on.remove={_ = @draft.items.remove(i)}
    />
  }
  <VarietyPicker
    typed={edit @typed_name}
    catalog={catalog}
    ordered_ids={@ordered_ids}
    on.pick={add_variety(value)}
  />
}
