// One variety of an order: its lot, and the packets to weigh from that.
import icons { Icon }
import ../../share/packets { Packets, Plots }
import ../../src/order { Batch }
import ../../src/sheet { Line }
import ./shortage_notice { ShortageNotice }
import ./ticks { OutdatedTick, TickButton }
import ./wording

pub view LineCard(number: Int, line: Line, may_weigh: Bool) {
  // A variety that can't be ticked off may still have a tick to clear.
  live has_tick_button = may_weigh and (ticks.can_be_weighed(line) or line.tick is :weighed)

  <article class="card line" class.done={line.tick is :weighed}>
    <div class="source">
      <h2>{line.variety}</h2>
      <p>
        <a href="/lots/{line.lot_id}">"Lot {line.lot_code}"</a>
        if not line.shelf.is_blank() { " · Shelf {line.shelf}" }
      </p>
      if line.quality is some(quality) { <small class="muted">{wording.quality(quality)}</small> }
    </div>
    <ul class="packets">
      for i, plots in line.plots key i {
        <PacketRow
          plots={plots}
          packets={line.packets?.get(i)}
          numbers={line.numbers.get(i) else []}
        />
      }
    </ul>
    if @has_tick_button and line.packets is some(packets) {
      <TickButton number={number} line={line} batch={Batch { lot_id: line.lot_id, packets }}/>
    } else if line.tick is :weighed {
      <p class="badge success"><Icon name={icons.circle_check}/>"Weighed"</p>
    }
    if may_weigh and line.tick is :outdated(lot_code, weighed) {
      <OutdatedTick number={number} line={line} lot_code={lot_code} weighed={weighed}/>
    }
    if line.shortage is some(shortage) {
      <ShortageNotice number={number} line={line} shortage={shortage}/>
    }
  </article>
}

view PacketRow(plots: Plots, packets: Packets?, numbers: List<Int>) {
  <li>
    <span class="weight">
      "{plots.count.with_commas()} × "
      <strong>{wording.grams_if_any(packets?.grams)}</strong>
    </span>
    <span class="muted plots">{wording.plots(plots)}</span>
    <span class="number total">{wording.grams_if_any(packets?.total())}</span>
    if not numbers.is_empty() {
      <span class="plot-numbers">{wording.plot_numbers(numbers)}</span>
    }
  </li>
}
