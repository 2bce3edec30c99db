// What this browser has shown a technician of each open order, since they last answered a warning.
// It's kept for their account, and a sign-out erases it.
import json { Json }
import page
import storage
import ../../share/packets { Packets, Plots }
import ../../src/orders { OrderPage }
import ../../src/sheet { Line }

pub data ShownWeights { lot_id: Text, lot_code: Text, packets: List<Packets>? }

// `weights` is none on the labels and the map.
pub data ShownLine {
  variety_id: Text,
  variety: Text,
  plots: List<Plots>,
  numbers: List<List<Int>>,
  weights: ShownWeights?,
}

// One version of an order, as a screen showed it.
pub data Sighting { order: Int, lines: List<ShownLine> }

ShownWeights is Json
ShownLine is Json
Sighting is Json

pub fn Sighting.has_variety(self, variety_id: Str) -> Bool {
  @lines.any(line => line.variety_id == variety_id)
}

// Whether it showed weights for the same variety and plots as `other` has.
pub fn Sighting.has_weights_for(self, other: ShownLine) -> Bool {
  @lines.any(line => {
    line.variety_id == other.variety_id
      and line.plots == other.plots
      and line.weights?.packets is not none
  })
}

// Each has a key of its own, so that two tabs which see a change at once can't undo each other.
live sightings = storage.records<Sighting>("sightings")

// Goes around whatever shows an order's weights or plot numbers.
pub view Remembered(order: OrderPage, shows_weights: Bool, children: view()) {
  live number = order.summary.number
  live is_closed = order.summary.stage is :packed | :canceled
  live shown = if order.may_pack { sighting_of(@number, order.lines, shows_weights) } else { none }

  task remember {
    run while not @sightings.is_loading
    restart on @shown, @is_closed

    if @is_closed { forget(@number) }
    sighting = @shown else return
    if not @sightings.all.any((_, it) => it == sighting) { @sightings.set(page.uuid(), sighting) }
  }

  // Until the stored ones have come, a tick could get ahead of its warning. The server has none,
  // so it never draws figures that the page hasn't noted.
  if not order.may_pack or not @sightings.is_loading { children() }
}

// These are in no particular order.
pub fn of_order(number: Int) -> List<Sighting> {
  @sightings.all.filter((_, it) => it.order == number).values()
}

// From now on, only these lines count as seen.
pub fn start_afresh(number: Int, lines: [Line]) {
  forget(number)
  @sightings.set(page.uuid(), sighting_of(number, lines, true))
}

fn forget(number: Int) {
  for key in @sightings.all.filter((_, it) => it.order == number).keys() { @sightings.remove(key) }
}

fn sighting_of(number: Int, lines: [Line], shows_weights: Bool) -> Sighting {
  Sighting {
    order: number,
    lines: lines.map(line => ShownLine {
      variety_id: line.variety_id,
      variety: line.variety,
      plots: line.plots,
      numbers: line.numbers,
      weights: if shows_weights {
        ShownWeights { lot_id: line.lot_id, lot_code: line.lot_code, packets: line.packets }
      } else {
        none
      },
    }),
  }
}
