// What the forms for a new order and for a change both have. They show the lots and the weights as
// the researcher types.
import editing { Draft }
import ../../src/ordering { Item, Listing, Request }
import ./folding { Opened }
import ./item_fields { ItemFields }
import ./layout { Field }
import ./variety_picker { VarietyPicker }

// `saved` is what the order has now, if it has been placed.
pub view OrderFields(
  edit draft: Draft<Request>,
  edit typed_name: Text,
  catalog: List<Listing>,
  saved: List<Item> = [],
) {
  live ordered_ids = Set.of(@draft.items.map(item => Text(item.variety_id.text())))
  live is_large = folding.is_large(@draft)
  var opened = Opened {}

  // The varieties of a trial nearly always share a layout, so each starts with the last one's.
  fn add_variety(variety_id: Str) {
    @opened.add(variety_id)
    layout = @draft.items.last()?.plots.value()
    edit item = @draft.items.add()
    item.variety_id.set(variety_id)
    if layout is some(plots) { item.plots.set(plots) } else { _ = item.plots.add() }
  }

  <div class="trial-fields">
    <Field label="Trial" value={edit @draft.trial_name} required autocomplete="off"/>
    <Field label="Sowing date" value={edit @draft.sow_on} type="date" required/>
    <Field label="Note for the technician (optional)" value={edit @draft.note}/>
  </div>
  for i, item in @draft.items {
    listing = catalog.first_where(it => it.variety_id == item.variety_id.text()) else continue
    <ItemFields
      all_plots={edit @draft.items[i].plots}
      is_unchanged={saved.any(
        it => it.variety_id == listing.variety_id and it.plots == item.plots.value()
      )}
      listing={listing}
      is_order_large={@is_large}
      opened={edit @opened}
      on.remove={_ = @draft.items.remove(i)}
    />
  }
  <VarietyPicker
    typed={edit @typed_name}
    catalog={catalog}
    ordered_ids={@ordered_ids}
    on.pick={add_variety(value)}
  />
}

// Its attributes and handlers go to the Discard button.
pub view OrderButtons(accept: Str, draft: Draft<Request>, ...button) {
  <footer>
    <button type="button" ...>"Discard"</button>
    <button class="primary" disabled={draft.items.is_empty()}>{accept}</button>
  </footer>
}
