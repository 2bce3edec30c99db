// One variety's part of the order form.
import editing { Draft }
import icons { Icon }
import ../../share/choice
import ../../share/choice { Offer }
import ../../share/packets
import ../../share/packets { Plots }
import ../../src/order { PlotList }
import ../../src/ordering { Listing }
import ./folding { Opened }
import ./layout { Field }
import ./wording

pub view ItemFields(
  edit all_plots: Draft<PlotList>,
  is_unchanged: Bool,
  listing: Listing,
  is_order_large: Bool,
  edit opened: Opened,
  on.remove,
) {
  live typed = @all_plots.value()
  live chosen = lot_for(@typed, is_unchanged, listing.offers)
  live is_folded = folding.is_folded(is_order_large, @opened, listing.variety_id, @typed)

  <fieldset class="card item" aria-label={listing.name} tabindex="-1">
    <header class="row">
      <h2>{listing.name}</h2>
      <span class="muted">{listing.species}</span>
      <button
        type="button"
        class="ghost small end"
        aria-label="Remove {listing.name}"
        on.click={on.remove()}
      >
        "Remove"
      </button>
    </header>
    if @is_folded and @typed is some(plots) {
      // This gets the form's question if these plots are changed in another tab too.
      <p form-part={edit @all_plots} tabindex="-1">{folding.summarize(plots)}</p>
    }
    for i, _ in @all_plots if not @is_folded key i {
      <div class="plot-row" on.focusin={@opened.add(listing.variety_id)}>
        <PlotFields plots={edit @all_plots[i]} chosen={@chosen}/>
        if @all_plots.size > 1 {
          // The key makes this a new button once a row has gone, so a double click takes only one.
          <button
            key={@all_plots.size}
            type="button"
            class="ghost icon small"
            aria-label="Remove row {i + 1} of {listing.name}"
            on.click={_ = @all_plots.remove(i)}
          >
            <Icon name={icons.x}/>
          </button>
        }
      </div>
    }
    <div class="row">
      <Verdict all_plots={@typed} chosen={@chosen} offers={listing.offers}/>
      if @is_folded {
        <button
          type="button"
          class="small end"
          aria-label="Show the plots of {listing.name}"
          on.click={@opened.add(listing.variety_id)}
        >
          "Show the plots"
        </button>
      } else {
        <button
          type="button"
          class="ghost small end"
          aria-label="Add other plots of {listing.name}"
          on.click={_ = @all_plots.add()}
        >
          <Icon name={icons.plus}/>"Another size or rate"
        </button>
      }
    </div>
  </fieldset>
}

// A variety whose plots aren't changed stays on its lot, even if it's short.
fn lot_for(typed: PlotList?, is_unchanged: Bool, offers: [Offer]) -> Offer? {
  if is_unchanged { return offers.first_where(offer => offer.is_current) }
  choice.choose(offers, try typed)
}

view PlotFields(edit plots: Draft<Plots>, chosen: Offer?) {
  live grams = weigh(@plots.value(), chosen)

  <Field label="Length (m)" value={edit @plots.length} inputmode="decimal" required/>
  <Field label="Width (m)" value={edit @plots.width} inputmode="decimal" required/>
  <Field label="Plots" value={edit @plots.count} inputmode="numeric" required/>
  <Field label="Live seeds/m²" value={edit @plots.rate} inputmode="numeric" required/>
  <div class="each"><span>"Each packet"</span><output>{wording.grams_if_any(@grams)}</output></div>
}

fn weigh(plots: Plots?, chosen: Offer?) -> Int? {
  packets.packet_grams(try plots, (try chosen).quality)
}

view Verdict(all_plots: PlotList?, chosen: Offer?, offers: List<Offer>) {
  match (all_plots, chosen) {
    (none, _) => <p class="verdict muted">"Fill in the plots to see the lot and the weights."</p>
    (some(plots), none) => <p class="verdict danger">{describe_lack(plots, offers)}</p>
    (some(plots), some(lot)) if not lot.can_fill(plots) => <p class="verdict danger">
      {describe_shortage(plots, lot)}
    </p>
    (some(plots), some(lot)) => {
      needed = wording.grams_if_any(packets.grams_needed(plots, lot.quality))
      <p class="verdict">
        <strong>"{needed} from lot {lot.code}"</strong>
        <span class="muted">
          " · {wording.percent(lot.quality.germination)} germination · {wording.grams(lot.room)} available"
        </span>
      </p>
    }
  }
}

fn describe_shortage(all_plots: [Plots], lot: Offer) -> Text {
  grams = packets.grams_needed(all_plots, lot.quality)
    else return "Stays on lot {lot.code}, none of which sprouts."
  "Stays on lot {lot.code}, which is short, with {wording.grams(lot.room)} of the {wording.grams(grams)} needed."
}

// Names the lot that comes nearest, so that the researcher knows how much to cut.
fn describe_lack(all_plots: [Plots], offers: [Offer]) -> Text {
  needs = offers
    .filter(offer => offer.room > 0)
    .filter_map(offer => some((offer, try packets.grams_needed(all_plots, offer.quality))))
  (nearest, grams) = needs.max_by(((offer, need)) => offer.room * 1_000 / need)
    else return "No seed of this variety is free."
  "No single lot has enough. Lot {nearest.code} comes nearest, with {wording.grams(nearest.room)} of the {wording.grams(grams)} needed."
}
