// Reading orders. A researcher gets their own, and a technician gets everyone's.
import fields
import time
import server/backend { User }
import ./access
import ./account
import ./order { Order, Packing }
import ./packing { Weights }
import ./sheet
import ./sheet { Line }
import ./state { State }
import ./supply { Supply }

// An open order is either ready to pack, or short of seed.
pub type Stage = ready | short | packed

pub data Summary {
  key number: Int,
  trial: Text,
  researcher: Text,
  sow_on: time.Date,
  varieties: List<Text>,
  packet_count: Int,
  grams: Int?,
  stage: Stage,
}

pub Stage is fields.Fields
pub Summary is fields.Fields

export query list(user: User, db: State) -> List<Summary> {
  supply = Supply(db)
  var summaries = List<Summary>()
  for number in access.order_numbers(db, user) {
    order = access.order(db, user, number, :read)
    lines = sheet.lines_of(db, supply, number, order)
    summaries.push(summarize(db, user, number, order, lines))
  }

  summaries
}

// Who closed an order, by name, and when.
pub data Closing { by: Text, at: Moment }

pub data OrderPage {
  summary: Summary,
  note: Text,
  placed_at: Moment,
  closing: Closing?,
  lines: List<Line>,
  weights: Weights,
  may_pack: Bool,
}

export query one(user: User, db: State, number: Int) -> OrderPage {
  order = access.order(db, user, number, :read)
  lines = sheet.lines_of(db, Supply(db), number, order)
  OrderPage {
    summary: summarize(db, user, number, order, lines),
    note: access.trial(db, user, number).note,
    placed_at: order.placed_at,
    closing: closing_of(db, order),
    weights: Weights { number, batches: lines.filter_map(line => line.batch()) },
    lines,
    may_pack: access.order_refusal(user, order, :pack) is none,
  }
}

fn closing_of(db: State, order: Order) -> Closing? {
  match order.status {
    :open => none
    :packed(Packing { stamp, .. }) => Closing { by: account.name_of(db, stamp.by), at: stamp.at }
  }
}

fn summarize(db: State, user: User, number: Int, order: Order, lines: [Line]) -> Summary {
  trial = access.trial(db, user, number)
  Summary {
    number,
    trial: trial.name,
    researcher: account.name_of(db, order.owner_id),
    sow_on: trial.sow_on,
    varieties: lines.map(line => line.variety),
    packet_count: sheet.packet_count(lines),
    grams: sheet.total_grams(lines),
    stage: match order.status {
      :open => if lines.all(line => line.shortage is none) { :ready } else { :short }
      :packed(_) => :packed
    },
  }
}
