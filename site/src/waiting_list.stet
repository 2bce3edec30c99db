// The open orders that are counting on a lot.
import ../../src/lots { Waiting }
import ./wording

pub view ShortageAlert(waiting: List<Waiting>) {
  live short = waiting.filter(order => not order.fits)

  if not @short.is_empty() {
    <div class="alert danger" role="alert">
      <p>
        <strong>"{wording.no_longer_fit(@short.size)}: "</strong>
        for i, order in @short key i {
          if i > 0 { "; " }
          <OrderLink order={order}/>
        }
      </p>
    </div>
  }
}

pub view WaitingList(waiting: List<Waiting>, on_hand: Int) {
  if waiting.is_empty() {
    <p class="empty">"No open order uses this lot."</p>
    return
  }

  <StockBar waiting={waiting} on_hand={on_hand}/>
  <ol class="list waiting">
    for i, order in waiting key i {
      <li>
        <div><OrderLink order={order}/></div>
        if not order.fits { <span class="badge danger">"No longer fits"</span> }
        <span class="number">{wording.grams_if_any(order.grams)}</span>
      </li>
    }
  </ol>
}

view OrderLink(order: Waiting) {
  if order.name is some(name) {
    <a href="/orders/{name.number}">"No. {name.number}, {name.trial}"</a>
  } else {
    "Someone else's order"
  }
}

// The orders that fit come first, so those that don't are the ones that run past the lot's end.
view StockBar(waiting: List<Waiting>, on_hand: Int) {
  live wanted = waiting.sum(order => order.grams else 0)
  live scale = max(1, max(@wanted, on_hand))

  <figure class="stock">
    <div class="bar">
      for i, order in waiting.sorted_by(it => not it.fits) key i {
        <span
          class.short={not order.fits}
          style.width="{share(order.grams else 0, @scale)}%"
        ></span>
      }
      <i style.width="{share(on_hand, @scale)}%"></i>
    </div>
    <figcaption>
      if waiting.any(order => order.grams is none) {
        "None of this seed sprouts, so no weight of it would do."
      } else {
        "They need {wording.grams(@wanted)}, and the lot has {wording.grams(on_hand)}."
      }
    </figcaption>
  </figure>
}

fn share(part: Int, whole: Int) -> F64 { (F64(part) * 1_000.0 / F64(whole)).round() / 10.0 }
