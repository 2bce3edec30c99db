// The orders are numbered from 0.
fn needing(amounts: [Int]) -> List<Need> {
  List.filled_by(amounts.size, order => Need { order, grams: some(amounts[order]) })
}

fn fitting(queue: Queue) -> List<Int> {
  queue.places.filter(place => place.fits).map(place => place.need.order)
}

test "an order that doesn't fit is passed over, and a smaller one behind it is served" {
  queue = share_out(1_000, needing([600, 500, 300, 101]))
  expect fitting(queue) == [0, 2] and queue.left == 100
}

test "the last gram can be had, but not one more" {
  expect fitting(share_out(1_000, needing([600, 400]))) == [0, 1]
  expect fitting(share_out(999, needing([600, 400]))) == [0]
}

test "dead seed fills no order, however much there is" {
  expect not share_out(1_000, [Need { order: 0, grams: none }]).fits(0)
}

test "what's left on a short lot is kept for the order that's short" {
  expect share_out(1_000, []).free() == 1_000
  expect share_out(1_000, needing([600])).room_for(0) == 1_000

  queue = share_out(1_000, needing([600, 500]))
  expect [0, 1, 2].map(order => queue.room_for(order)) == [600, 400, 0]
}

// Small numbers make it likely that some orders fit and some don't.
type Few = Int where 1 <= it <= 20
type Stock = Int where 0 <= it <= 60

test "an order that takes all of its room fits, and so does each that did before" (
  stock: Stock,
  amounts: List<Few>,
) {
  needs = needing(amounts.map(amount => Int(amount)))
  before = share_out(stock, needs)
  for order in 0..=needs.size {
    var changed = copy needs
    grown = Need { order, grams: some(before.room_for(order)) }
    if order < needs.size { changed[order] = grown } else { changed.push(grown) }

    after = share_out(stock, changed)
    expect after.fits(order) and fitting(before).all(other => after.fits(other))
  }
}

test "packing an order, in or out of turn, makes no difference to the others" (
  stock: Stock,
  amounts: List<Few>,
) {
  needs = needing(amounts.map(amount => Int(amount)))
  before = share_out(stock, needs)
  for packed in fitting(before) {
    after = share_out(stock - amounts[packed], needs.filter(need => need.order != packed))
    expect fitting(after) == fitting(before).filter(order => order != packed)
  }
}
