// The order form's field for adding a variety.
import calls
import text_search
import unicode
import widgets/combobox
import ../../src/ordering { Listing }
import ./wording

pub view VarietyPicker(
  edit typed: Text,
  catalog: List<Listing>,
  ordered_ids: Set<Text>,
  on.pick: Text,
) {
  live by_name = Map.of(catalog, listing => (unicode.name_key(listing.name), listing))
  live named = @by_name.get(unicode.name_key(@typed))
  live is_repeat = @named is some(listing) and ordered_ids.has(listing.variety_id)
  live matches =
    matches_for(catalog, @typed, @named).filter(it => not ordered_ids.has(it.variety_id))

  fn pick(variety_id: Text) {
    @typed = ""
    on.pick(variety_id)
  }

  // Enter gets here if the list is closed or has no active option, and mustn't send the order.
  <div
    class="stack tight picker"
    on.keydown.enter.prevent={
      if @named is some(listing) and not @is_repeat { pick(listing.variety_id) }
    }
  >
    <label for="picker">"Add a variety"</label>
    if @is_repeat and @named is some(listing) {
      <small role="status">"{listing.name} is in this order already."</small>
    }
    <combobox.Combobox
      id="picker"
      name="picker"
      placeholder="Type a name or a species"
      mode={if @is_repeat { :suggest } else { :auto_highlight }}
      text={@typed}
      options={@matches[..min(@matches.size, 100)]}
      on.input={@typed = value}
      on.pick={pick(value.variety_id)}
    >
      view row(listing) {
        <span>{listing.name}</span>
        <small class="muted">"{listing.species} · {describe_stock(listing)}"</small>
      }
    </combobox.Combobox>
  </div>
}

// `named` is the variety whose whole name has been typed, which comes first.
fn matches_for(catalog: [Listing], typed: Str, named: Listing?) -> List<Listing> {
  var matches = catalog.filter(it => {
    it.variety_id != named?.variety_id and text_search.contains("{it.name} {it.species}", typed)
  })

  if named is some(listing) { matches.insert(0, listing) }
  matches
}

fn describe_stock(listing: Listing) -> Text {
  usable = listing.offers.filter(offer => offer.room > 0 and offer.quality.germination > 0)
  most = usable.map(offer => offer.room).max() else return "none free"
  "up to {wording.grams(most)}"
}

// The form calls this first, or the order would be sent without a variety whose name was typed and
// never picked.
pub fn check_picked(typed_name: Str) {
  if typed_name.is_blank() { return }
  fail calls.invalid(
    "“{typed_name}” hasn't been added. Pick a variety from the list, or empty this field.",
    field: "picker",
  )
}
