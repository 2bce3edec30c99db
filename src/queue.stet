// How one lot's seed is shared among the open orders that are waiting for it.

// What an order needs from the lot. `grams` is none if the seed is dead.
pub data Need { order: Int, grams: Size? }

// An order that fits holds all that it needs, and one that doesn't holds nothing.
pub data Place { need: Need, fits: Bool }

pub fn Place.held(self) -> Int {
  // `share_out` and its claims both call this, so only this claim would see a slip here.
  claim if @fits and @need.grams is some(grams) { result == grams } else { result == 0 }

  if @fits { @need.grams else 0 } else { 0 }
}

// `left` is the seed that no order holds.
pub data Queue { places: List<Place>, left: Int }

// Whether this is `stock` grams, shared out from the front of the queue to the back.
pub spec fn Queue.shares_out(self, stock: Int) -> Bool {
  // No gram is promised twice.
  adds_up = @left >= 0 and @places.sum(place => place.held()) + @left == stock

  // An order fits just when the earlier ones have left enough for it.
  is_served_in_turn = every i in 0..@places.size {
    @places[i].fits
      == (@places[i].need.grams is some(grams)
        and @places[..i].sum(place => place.held()) + grams <= stock)
  }

  // Nobody is told that they're short while the seed that they need lies unclaimed.
  is_none_wasted = every place in @places {
    if not place.fits and place.need.grams is some(grams) { grams > @left }
  }

  adds_up and is_served_in_turn and is_none_wasted
}

// The needs are served in the order that they're given.
pub fn share_out(stock: Size, needs: [Need]) -> Queue {
  claim result.places.size == needs.size
  claim every i in 0..needs.size { result.places[i].need == needs[i] }
  claim result.shares_out(stock)

  var places = List<Place>(), left: Int = stock
  for need in needs {
    place = Place { need, fits: need.grams is some(grams) and grams <= left }
    left -= place.held()
    places.push(place)
  }

  Queue { places, left }
}

// What a new order may take. While an order is short, whatever is left is kept for that one.
pub fn Queue.free(self) -> Int {
  claim if every place in @places { place.fits } { result == @left } else { result == 0 }

  if @is_short() { 0 } else { @left }
}

pub fn Queue.is_short(self) -> Bool {
  claim result == not (every place in @places { place.fits })

  @places.any(place => not place.fits)
}

pub fn Queue.place_of(self, order: Int) -> Place? {
  claim (result is none) == (every place in @places { place.need.order != order })
  claim if result is some(place) { @places.has(place) and place.need.order == order }

  @places.first_where(place => place.need.order == order)
}

pub fn Queue.fits(self, order: Int) -> Bool {
  claim if result {
    any place in @places { place.need.order == order and place.fits }
  }

  claim if not result and @place_of(order) is not none {
    any place in @places { place.need.order == order and not place.fits }
  }

  @place_of(order)?.fits == true
}

// The most that an order can have from this lot without taking seed that another one holds.
pub fn Queue.room_for(self, order: Int) -> Int {
  // An order can keep what it holds. On a lot where nobody is short, it can have all that's left
  // too.
  spec own = @place_of(order)?.held() else 0
  claim if @left >= 0 { own <= result <= own + @left }
  claim if every place in @places { place.fits } { result == own + @left }

  place = @place_of(order) else return @free()
  if place.fits { place.held() + @free() } else { @left }
}

// ## What one order can do to the others

// What the first `count` orders hold between them.
spec fn Queue.held_by_first(self, count: Int) -> Int {
  require 0 <= count <= @places.size

  @places[..count].sum(place => place.held())
}

// Nothing that's behind an order makes any difference to it. So one that joins at the back hurts
// nobody.
pub proof fn later_orders_change_nothing(stock: Int, a: Queue, b: Queue, count: Int) {
  require a.shares_out(stock) and b.shares_out(stock)
  require 0 <= count <= a.places.size and count <= b.places.size
  require every i in 0..count { a.places[i].need == b.places[i].need }
  claim identical(a.places[..count], b.places[..count])

  if count > 0 { later_orders_change_nothing(stock, a, b, count - 1) }
}

// If the order at `at` takes more, but only out of what's left, it fits and the others are as they
// were.
pub proof fn growing_hurts_nobody(stock: Int, was: Queue, now: Queue, at: Int, grams: Int) {
  require was.shares_out(stock) and now.shares_out(stock)
  require 0 <= at < was.places.size and now.places.size == was.places.size
  require every i in 0..was.places.size { i == at or now.places[i].need == was.places[i].need }
  require now.places[at].need.grams == grams
  require was.places[at].held() <= grams <= was.places[at].held() + was.left
  claim now.places[at].fits
  claim every i in 0..was.places.size { i == at or now.places[i].fits == was.places[i].fits }

  later_orders_change_nothing(stock, was, now, at)
  spec extra = grams - was.places[at].held()
  prove every i in 0..was.places.size {
    was.held_by_first(i) + was.places[i].held() + was.left <= stock
  } by {
    sum_join(was.places[..i + 1], was.places[i + 1..], place => place.held())
  }

  prove now.places[at].fits
  prove every i in at + 1..was.places.size + 1 {
    now.held_by_first(i) == was.held_by_first(i) + extra
  }
}
