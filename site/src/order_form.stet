// The form for an order. It shows the lots and the weights as the researcher types.
import calls
import drafts
import editing { Draft }
import router
import text_search
import unicode
import widgets/combobox
import ../../share/blocks
import ../../share/blocks { BlockCount, Entry }
import ../../src/ordering { Item, Listing, Request }
import ../../src/planning
import ./item_fields { ItemFields }
import ./layout { Field, Shell }
import ./wording

view NewOrderScreen() at "/orders/new" in Shell {
  live catalog = await Server.ordering.catalog(none)
  var draft = Draft<Request>.blank()
  var typed_name = ""

  <title>"Order seed"</title>
  <header><h1>"Order seed"</h1></header>
  <form
    class="order-form"
    edits={edit @draft}
    key={1}
    on.submit={
      check_picked(@typed_name)
      number = await Server.ordering.place(form)
      form.reset()
      router.push("/orders/{number}")
    }
  >
    <OrderFields draft={edit @draft} typed_name={edit @typed_name} catalog={@catalog} saved={[]}/>
    <drafts.Autosave name="new order"/>
    <footer>
      <button
        type="button"
        on.click={
          form.reset()
          router.push("/")
        }
      >
        "Discard"
      </button>
      <button class="primary" disabled={@draft.items.is_empty()}>"Place the order"</button>
    </footer>
  </form>
}

view ChangeOrderScreen(number: Int) at "/orders/{number}/change" in Shell {
  live saved = await Server.ordering.editable(number)
  live catalog = await Server.ordering.catalog(number)
  live block_count = await Server.planning.block_count_of(number)
  var draft = Draft.of(@saved)
  var typed_name = ""

  <title>"Change order {number}"</title>
  <header><h1>"Change order {number}"</h1></header>
  <form
    class="order-form"
    edits={edit @draft}
    key={number}
    on.submit={
      check_picked(@typed_name)
      await Server.ordering.change(number, form)
      router.push("/orders/{number}")
    }
  >
    <OrderFields
      draft={edit @draft}
      typed_name={edit @typed_name}
      catalog={@catalog}
      saved={@saved.items}
    />
    if @block_count is some(count) {
      <PlanNotice entries={typed_entries(@draft, @catalog)} block_count={count}/>
    }
    <drafts.Autosave name="order {number}"/>
    <footer>
      <button
        type="button"
        on.click={
          form.reset()
          router.push("/orders/{number}")
        }
      >
        "Discard"
      </button>
      <button class="primary" disabled={@draft.items.is_empty()}>"Save the changes"</button>
    </footer>
  </form>
}

view PlanNotice(entries: List<Entry>, block_count: BlockCount) {
  <div class="plan-notice" role="status">
    if blocks.misfit(entries, block_count) is some(reason) {
      <p class="alert danger">"This doesn't fit the field plan. {reason}"</p>
    } else {
      <p class="muted">
        "This order has a field plan of {block_count.with_noun("block", "blocks")}. A variety whose counts change gives up its plot numbers."
      </p>
    }
  </div>
}

// This leaves out a variety whose plots aren't all filled in yet.
fn typed_entries(draft: Draft<Request>, catalog: [Listing]) -> List<Entry> {
  var entries = List<Entry>()
  for item in draft.items {
    listing = catalog.first_where(it => it.variety_id == item.variety_id.text()) else continue
    if item.plots.value() is some(plots) { entries.push(Entry { name: listing.name, plots }) }
  }

  entries
}

// The time to send a form grows with the square of the fields that are drawn, and an order may have
// 16,000. So one with more rows than this folds away all but the varieties that were last worked
// on.
const most_rows_unfolded = 200
const varieties_kept_open = 5

view OrderFields(
  edit draft: Draft<Request>,
  edit typed_name: Text,
  catalog: List<Listing>,
  saved: List<Item>,
) {
  live ordered_ids = Set.of(@draft.items.map(item => Text(item.variety_id.text())))
  live is_large = @draft.items.sum(item => item.plots.size) > most_rows_unfolded
  var opened_ids: List<Text> = []

  fn keep_open(variety_id: Text) {
    if @opened_ids.has(variety_id) { return }
    @opened_ids.insert(0, variety_id)
    @opened_ids.truncate(varieties_kept_open)
  }

  // The varieties of a trial nearly always share a layout, so each starts with the last one's.
  fn add_variety(variety_id: Str) {
    keep_open(variety_id)
    layout = @draft.items.last()?.plots.value()
    edit item = @draft.items.add()
    item.variety_id.set(variety_id)
    if layout is some(plots) { item.plots.set(plots) } else { _ = item.plots.add() }
  }

  <div class="trial-fields">
    <Field label="Trial" value={edit @draft.trial_name} required autocomplete="off"/>
    <Field label="Sowing date" value={edit @draft.sow_on} type="date" required/>
    <Field label="Note for the technician (optional)" value={edit @draft.note}/>
  </div>
  for i, item in @draft.items {
    listing = catalog.first_where(it => it.variety_id == item.variety_id.text()) else continue
    <ItemFields
      all_plots={edit @draft.items[i].plots}
      is_unchanged={saved.any(
        it => it.variety_id == listing.variety_id and it.plots == item.plots.value()
      )}
      listing={listing}
      may_fold={@is_large and not @opened_ids.has(listing.variety_id)}
      on.open={keep_open(listing.variety_id)}
      on.remove={_ = @draft.items.remove(i)}
    />
  }
  <VarietyPicker
    typed={edit @typed_name}
    catalog={catalog}
    ordered_ids={@ordered_ids}
    on.pick={add_variety(value)}
  />
}

// Otherwise the order would be sent without a variety whose name was typed and never picked.
fn check_picked(typed_name: Str) {
  if typed_name.is_blank() { return }
  fail calls.invalid(
    "“{typed_name}” hasn't been added. Pick a variety from the list, or empty this field.",
    field: "picker",
  )
}

view VarietyPicker(
  edit typed: Text,
  catalog: List<Listing>,
  ordered_ids: Set<Text>,
  on.pick: Text,
) {
  live by_name = Map.of(catalog, listing => (unicode.name_key(listing.name), listing))
  live named = @by_name.get(unicode.name_key(@typed))
  live is_repeat = @named is some(listing) and ordered_ids.has(listing.variety_id)
  live matches =
    matches_for(catalog, @typed, @named).filter(it => not ordered_ids.has(it.variety_id))

  fn pick(variety_id: Text) {
    @typed = ""
    on.pick(variety_id)
  }

  // Enter gets here if the list is closed or has no active option, and mustn't send the order.
  <div
    class="stack tight picker"
    on.keydown.enter.prevent={
      if @named is some(listing) and not @is_repeat { pick(listing.variety_id) }
    }
  >
    <label for="picker">"Add a variety"</label>
    if @is_repeat and @named is some(listing) {
      <small role="status">"{listing.name} is in this order already."</small>
    }
    <combobox.Combobox
      id="picker"
      name="picker"
      placeholder="Type a name or a species"
      mode={if @is_repeat { :suggest } else { :auto_highlight }}
      text={@typed}
      options={@matches[..min(@matches.size, 100)]}
      on.input={@typed = value}
      on.pick={pick(value.variety_id)}
    >
      view row(listing) {
        <span>{listing.name}</span>
        <small class="muted">"{listing.species} · {describe_stock(listing)}"</small>
      }
    </combobox.Combobox>
  </div>
}

// `named` is the variety whose whole name has been typed, which comes first.
fn matches_for(catalog: [Listing], typed: Str, named: Listing?) -> List<Listing> {
  var matches = catalog.filter(it => {
    it.variety_id != named?.variety_id and text_search.contains("{it.name} {it.species}", typed)
  })

  if named is some(listing) { matches.insert(0, listing) }
  matches
}

fn describe_stock(listing: Listing) -> Text {
  usable = listing.offers.filter(offer => offer.room > 0 and offer.quality.germination > 0)
  most = usable.map(offer => offer.room).max() else return "none free"
  "up to {wording.grams(most)}"
}
