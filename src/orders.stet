// Reading orders. A researcher gets their own, and a technician gets everyone's.
import fields
import time
import server/backend { User }
import ./access
import ./account
import ./order { Order, Packing }
import ./packing
import ./packing { Weights }
import ./plan { Plan }
import ./sheet
import ./sheet { Line }
import ./state { State }
import ./supply { Supply }

// An open order is either ready to pack, or short of seed.
pub type Stage = ready | short | packed | canceled

pub data Summary {
  key number: Int,
  trial: Text,
  researcher: Text,
  sow_on: time.Date,
  varieties: List<Text>,
  packet_count: Int,
  grams: Int?,
  stage: Stage,
}

pub Stage is fields.Fields
pub Summary is fields.Fields

export query list(user: User, db: State) -> List<Summary> {
  supply = Supply(db)
  access.order_numbers(db, user).map(number => listed(db, user, supply, number))
}

fn listed(db: State, user: User, supply: Supply, number: Int) -> Summary {
  summary_of(db, user, supply, number, access.order(db, user, number, :read)) catch _ {
    panic("a user may read each order that's listed for them")
  }
}

// Who closed an order, by name, and when.
pub data Closing { by: Text, at: Moment, reason: Text = "" }

// `block_sizes` counts each block's gaps too. The lines have the plot numbers.
pub data PlanOutline { draw: Int, revision: Int, block_sizes: List<Int> }

pub data OrderPage {
  summary: Summary,
  note: Text,
  placed_at: Moment,
  closing: Closing?,
  lines: List<Line>,
  weights: Weights,
  plan: PlanOutline?,
  may_change: Bool,
  may_plan: Bool,
  may_cancel: Bool,
  may_pack: Bool,
}

export query one(user: User, db: State, number: Int) -> OrderPage {
  // The weights that an open order's screen would pack at are today's.
  claim if succeeds
      and db.orders.row(number) is some(saved)
      and saved.status is :open
      and packing.has_live_seed(db, saved) {
    result.weights.number == number and result.weights.are_of(db, saved)
  }

  claim if succeeds {
    every line in result.lines {
      line.numbers == db.plan(number).numbers_of(line.variety_id, line.plots.size)
    }
  }

  order = access.order(db, user, number, :read)
  (supply, plan) = (Supply(db), db.plan(number))
  lines = sheet.with_numbers(sheet.lines_of(db, supply, number, order), plan)
  OrderPage {
    summary: summary_of(db, user, supply, number, order),
    note: access.trial(db, user, number).note,
    placed_at: order.placed_at,
    closing: closing_of(db, order),
    weights: Weights { number, batches: lines.filter_map(line => line.batch()) },
    lines,
    plan: outline_of(plan),
    may_change: access.order_refusal(user, order, :change) is none,
    may_plan: access.order_refusal(user, order, :plan) is none,
    may_cancel: access.order_refusal(user, order, :cancel) is none,
    may_pack: access.order_refusal(user, order, :pack) is none,
  }
}

pub fn outline_of(plan: Plan) -> PlanOutline? {
  PlanOutline {
    draw: try plan.shown_draw(),
    revision: plan.revision,
    block_sizes: plan.blocks.map(block => Int(block.size)),
  }
}

fn closing_of(db: State, order: Order) -> Closing? {
  match order.status {
    :open => none
    :packed(Packing { stamp, .. }) => Closing { by: account.name_of(db, stamp.by), at: stamp.at }
    :canceled(stamp, reason) => Closing { by: account.name_of(db, stamp.by), at: stamp.at, reason }
  }
}

pub fn summary_of(db: State, user: User, supply: Supply, number: Int, order: Order) -> Summary {
  (trial, lines) = (access.trial(db, user, number), sheet.lines_of(db, supply, number, order))
  Summary {
    number,
    trial: trial.name,
    researcher: account.name_of(db, order.owner_id),
    sow_on: trial.sow_on,
    varieties: lines.map(line => line.variety),
    packet_count: sheet.packet_count(lines),
    grams: sheet.total_grams(lines),
    stage: match order.status {
      :open => if lines.all(line => line.shortage is none) { :ready } else { :short }
      :packed(_) => :packed
      :canceled(_, _) => :canceled
    },
  }
}
