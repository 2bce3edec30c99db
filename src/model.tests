// A slow and plain station, written from NOTES.md, for agreement.tests to compare the server with.
// It imports none of the server's code, so that no slip can be in both.

// `germination` is in whole percent, and `day` is a day of February 2027.
pub data ModelTest { day: Int, germination: Int }

// `tests` is in the order that they were entered, and `queue` has the open orders' numbers by turn.
pub data ModelLot {
  code: Text,
  variety: Text,
  harvest_year: Int,
  grams: Int,
  tests: List<ModelTest>,
  seeds_per_gram: Int = 500,
  is_closed: Bool = false,
  queue: List<Int> = [],
}

// `count` packets of `grams` each, from the lot at that index.
pub data Weighing { lot: Int, count: Int, grams: Int? }

// `numbers` is empty without a plan, and until `accept_numbers` has been told of the server's.
pub data ModelPortion {
  variety: Text,
  lot: Int,
  count: Int,
  ticked: Weighing? = none,
  is_outdated: Bool = false,
  numbers: List<Int> = [],
}

pub type ModelStatus = open | packed(List<Weighing>) | canceled

// `blocks` is none without a plan. `on_map` has every plot's number, whether or not it's empty.
pub data ModelOrder {
  owner: Int,
  portions: List<ModelPortion>,
  status: ModelStatus = :open,
  draws: Int = 0,
  blocks: Int? = none,
  revision: Int = 0,
  on_map: List<Int> = [],
}

// How many plots of each variety an order is for. Each plot wants 60,000 live seeds.
pub type Wish = List<(Text, Int)>

// Order 1 is at index 0.
pub data Model { lots: List<ModelLot>, orders: List<ModelOrder> = [] }

pub fn ModelLot.germination(self) -> Int {
  last_day = @tests.map(it => it.day).max()
  @tests.last_where(it => it.day == last_day)?.germination else panic("a lot has a test")
}

fn ModelLot.packet_grams(self) -> Int? {
  germination = @germination()
  if germination == 0 { return none }
  var grams = 1
  while grams * @seeds_per_gram * germination < 60_000 * 100 { grams += 1 }
  grams
}

pub fn Model.order(self, number: Int) -> ModelOrder { @orders[number - 1] }

pub fn Model.weighing(self, portion: ModelPortion) -> Weighing {
  Weighing { lot: portion.lot, count: portion.count, grams: @lots[portion.lot].packet_grams() }
}

pub fn Model.weighings(self, number: Int) -> List<Weighing> {
  @order(number).portions.map(portion => @weighing(portion))
}

pub fn Model.need(self, lot: Int, number: Int) -> Int? {
  weighing = try @weighings(number).first_where(it => it.lot == lot)
  weighing.count * (try weighing.grams)
}

// Those that are ticked off from the lot are served first, and then the others, each by turn.
pub fn Model.serving_order(self, lot: Int) -> List<Int> {
  ticked = @lots[lot].queue.filter(number => {
    @order(number).portions.any(it => it.lot == lot and it.ticked?.lot == lot)
  })

  ticked + @lots[lot].queue.filter(number => not ticked.has(number))
}

// The orders that fit on a lot, and the grams that they leave.
fn Model.served(self, lot: Int) -> (List<Int>, Int) {
  var fitting = List<Int>(), left = @lots[lot].grams
  for number in @serving_order(lot) {
    if @need(lot, number) is some(grams) and grams <= left {
      fitting.push(number)
      left -= grams
    }
  }

  (fitting, left)
}

pub fn Model.fits(self, lot: Int, number: Int) -> Bool { @served(lot).0.has(number) }

fn Model.is_short(self, lot: Int) -> Bool { @served(lot).0 != @serving_order(lot) }

pub fn Model.free(self, lot: Int) -> Int {
  is_unusable = @lots[lot].is_closed or @lots[lot].germination() == 0 or @is_short(lot)
  if is_unusable { 0 } else { @served(lot).1 }
}

// The grams in open orders' ticked packets from a lot.
pub fn Model.ticked_grams(self, lot: Int) -> Int {
  @orders
    .filter(order => order.status is :open)
    .flat_map(order => order.portions.filter_map(it => it.ticked))
    .filter(ticked => ticked.lot == lot)
    .sum(ticked => ticked.count * (ticked.grams else panic("dead seed isn't ticked off")))
}

fn Model.can_fill(self, lot: Int, number: Int, count: Int) -> Bool {
  grams = count * (@lots[lot].packet_grams() else return false)
  if not @lots[lot].queue.has(number) { return grams <= @free(lot) }

  // What's left on a short lot is kept for the orders that are short.
  left = @served(lot).1
  if not @fits(lot, number) { return grams <= left }
  held = @need(lot, number) else panic("an order that fits has a weight")
  grams <= held or (not @is_short(lot) and grams <= held + left)
}

pub fn Model.best_lot(self, number: Int, variety: Str, count: Int) -> Int? {
  able = List
    .filled_by(@lots.size, lot => Int(lot))
    .filter(lot => @lots[lot].variety == variety and @can_fill(lot, number, count))
  if able.first_where(lot => @lots[lot].queue.has(number)) is some(own) { return own }
  able.min_by(lot => (@lots[lot].harvest_year, -@lots[lot].germination(), @lots[lot].code[..]))
}

// Saves an order, which leaves the queues that it's no longer in, and joins new ones at the back.
fn Model.save(edit self, number: Int, take order: ModelOrder) {
  for index, edit lot in @lots {
    is_waiting = order.status is :open and order.portions.any(it => it.lot == index)
    if not is_waiting { lot.queue.retain(other => other != number) }
    if is_waiting and not lot.queue.has(number) { lot.queue.push(number) }
  }

  if number > @orders.size { @orders.push(order) } else { @orders[number - 1] = order }
}

// This is called after every step. Only ticking or clearing takes the mark off again.
pub fn Model.outdate_ticks(edit self) {
  for index in 0..@orders.size {
    for at, weighing in @weighings(index + 1) {
      edit portion = @orders[index].portions[at]
      if portion.ticked is some(ticked) and ticked != weighing { portion.is_outdated = true }
    }
  }
}

// ## Changes, each of which returns whether it's accepted

pub fn Model.place(edit self, owner: Int, wish: Wish) -> Bool {
  @ask(@orders.size + 1, ModelOrder { owner, portions: [] }, wish)
}

pub fn Model.change(edit self, number: Int, wish: Wish) -> Bool {
  order = @order(number)
  keeps_ticks =
    order.portions.all(it => it.ticked is none or wish.any(item => item.0 == it.variety))
  order.status is :open and keeps_ticks and @ask(number, order, wish)
}

fn Model.ask(edit self, number: Int, order: ModelOrder, wish: Wish) -> Bool {
  var portions = List<ModelPortion>()
  for (variety, count) in wish {
    earlier = order.portions.first_where(it => it.variety == variety)
    kept_lot = if earlier?.count == count { earlier?.lot } else { none }
    lot = kept_lot else (@best_lot(number, variety, count) else return false)
    if order.blocks is some(blocks) {
      is_ticked_and_changed = earlier?.ticked is not none and earlier?.count != count
      if count % blocks != 0 or is_ticked_and_changed { return false }
    }

    numbers = if earlier is some(kept) and kept.count == count { kept.numbers } else { [] }
    (ticked, is_outdated) = (earlier?.ticked, earlier?.is_outdated else false)
    portions.push(ModelPortion { variety, lot, count, ticked, is_outdated, numbers })
  }

  // Each variety has one kind of plot here, and its size and rate never change.
  is_revised = portions.size != order.portions.size or portions.any(it => it.numbers.is_empty())
  @save(number, ModelOrder { ..order, portions, revision: order.revision + Int(is_revised) })
  true
}

pub fn Model.cancel(edit self, number: Int) -> Bool {
  order = @order(number)
  if order.status is not :open or order.portions.any(it => it.ticked is not none) { return false }
  @save(number, ModelOrder { ..order, status: :canceled })
  true
}

pub fn Model.move(edit self, number: Int, at: Int, lot: Int) -> Bool {
  var order = @order(number)
  portion = copy order.portions[at]
  if order.status is not :open or @fits(portion.lot, number) { return false }
  if @best_lot(number, portion.variety, portion.count) != lot { return false }
  order.portions[at].lot = lot
  @save(number, order)
  true
}

pub fn Model.tick(edit self, number: Int, at: Int, shown_numbers: [Int]) -> Bool {
  order = @order(number)
  if shown_numbers != order.portions[at].numbers { return false }
  if order.status is not :open or not @fits(order.portions[at].lot, number) { return false }
  if order.portions[at].ticked is some(ticked) and ticked.lot != order.portions[at].lot {
    return false
  }

  @orders[number - 1].portions[at].ticked = @weighing(order.portions[at])
  @orders[number - 1].portions[at].is_outdated = false
  true
}

pub fn Model.clear_tick(edit self, number: Int, at: Int, shown: Weighing) -> Bool {
  if @order(number).status is not :open { return false }
  if @order(number).portions[at].ticked is some(ticked) and ticked != shown { return false }
  @orders[number - 1].portions[at].ticked = none
  @orders[number - 1].portions[at].is_outdated = false
  true
}

pub fn Model.pack(edit self, number: Int, shown: [Weighing]) -> Bool {
  (order, weighings) = (@order(number), @weighings(number))
  if order.status is not :open or shown != weighings { return false }
  for i, portion in order.portions {
    if not @fits(portion.lot, number) { return false }
    if portion.ticked is none or portion.is_outdated { return false }
  }

  for it in weighings {
    @lots[it.lot].grams -= it.count * (it.grams else panic("it fits"))
  }

  @save(number, ModelOrder { ..order, status: :packed(weighings) })
  true
}

// Draws a plan of that many blocks, or removes the plan if that's none.
pub fn Model.replan(edit self, number: Int, blocks: Int?) -> Bool {
  edit order = @orders[number - 1]
  if order.status is not :open { return false }
  if blocks is none and order.blocks is none { return true }
  if order.portions.any(it => it.ticked is not none) { return false }
  if blocks is some(count) {
    if order.portions.any(it => it.count % count != 0) { return false }
    order.draws += 1
  }

  order.blocks = blocks
  order.revision = 0
  order.on_map = []
  for edit portion in order.portions { portion.numbers = [] }
  true
}

pub fn Model.swap(edit self, number: Int, shown_revision: Int, first: Int, second: Int) -> Bool {
  edit order = @orders[number - 1]
  if order.status is not :open or shown_revision != order.revision { return false }
  if not order.on_map.has(first) or not order.on_map.has(second) { return false }
  moving = order.portions.filter(it => it.numbers.has(first) != it.numbers.has(second))
  if moving.is_empty() { return true }
  if first / 1_000 != second / 1_000 or moving.any(it => it.ticked is not none) { return false }

  for edit portion in order.portions {
    portion.numbers = portion.numbers
      .map(it => if it == first { second } else if it == second { first } else { it })
      .sorted()
  }

  order.revision += 1
  true
}

// The model can't foretell a shuffle. So it's given each variety's numbers, and returns whether a
// shuffle could have led to them.
pub fn Model.accept_numbers(edit self, number: Int, given: [List<Int>]) -> Bool {
  edit order = @orders[number - 1]
  blocks = order.blocks else return given.all(numbers => numbers.is_empty())
  used = order.portions.flat_map(it => it.numbers)
  var fresh = List<Int>()
  for at, edit portion in order.portions {
    if portion.numbers.is_empty() {
      portion.numbers = given[at]
      fresh.extend(given[at])
    }

    if given[at] != portion.numbers or given[at].size != portion.count { return false }
  }

  order.on_map.extend(fresh)
  for block in 1..=blocks {
    if given.any(numbers => numbers.count(it => it / 1_000 == block) * blocks != numbers.size) {
      return false
    }

    unused = List.filled_by(20, i => block * 1_000 + 1 + i).filter(it => not used.has(it))
    if fresh.filter(it => it / 1_000 == block).sorted() != unused[..fresh.size / blocks] {
      return false
    }
  }

  true
}
