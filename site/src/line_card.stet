// One variety of an order: its lot, and the packets to weigh from that.
import ../../share/packets { Packets, Plots }
import ../../src/sheet { Line }
import ./shortage_notice { ShortageNotice }
import ./wording

pub view LineCard(number: Int, line: Line) {
  <article class="card line">
    <div class="source">
      <h2>{line.variety}</h2>
      <p>
        <a href="/lots/{line.lot_id}">"Lot {line.lot_code}"</a>
        if not line.shelf.is_blank() { " · Shelf {line.shelf}" }
      </p>
      if line.quality is some(quality) { <small class="muted">{wording.quality(quality)}</small> }
    </div>
    <ul class="packets">
      for i, plots in line.plots key i {
        <PacketRow plots={plots} packets={line.packets?.get(i)}/>
      }
    </ul>
    if line.shortage is some(shortage) {
      <ShortageNotice number={number} line={line} shortage={shortage}/>
    }
  </article>
}

view PacketRow(plots: Plots, packets: Packets?) {
  <li>
    <span class="weight">
      "{plots.count.with_commas()} × "
      <strong>{wording.grams_if_any(packets?.grams)}</strong>
    </span>
    <span class="muted plots">{wording.plots(plots)}</span>
    <span class="number total">{wording.grams_if_any(packets?.total())}</span>
  </li>
}
