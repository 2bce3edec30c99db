// How one lot's seed is shared among the open orders that are waiting for it.

// What an order needs from the lot. `grams` is none if the seed is dead.
pub data Need { order: Int, grams: Size? }

// An order that fits holds all that it needs, and one that doesn't holds nothing.
pub data Place { need: Need, fits: Bool }

pub fn Place.held(self) -> Int {
  if @fits { @need.grams else 0 } else { 0 }
}

// `left` is the seed that no order holds.
pub data Queue { places: List<Place>, left: Int }

// The needs are in the order that they came to the lot, and are served in that order.
pub fn share_out(stock: Size, needs: [Need]) -> Queue {
  claim result.places.size == needs.size
  claim every i in 0..needs.size { result.places[i].need == needs[i] }

  // No gram is promised twice.
  claim result.left >= 0 and result.places.sum(place => place.held()) + result.left == stock

  // An order fits just when the earlier ones have left enough for it.
  claim every i in 0..needs.size {
    result.places[i].fits
      == (needs[i].grams is some(grams)
        and result.places[..i].sum(place => place.held()) + grams <= stock)
  }

  // Nobody is told that they're short while the seed that they need lies unclaimed.
  claim every place in result.places {
    if not place.fits and place.need.grams is some(grams) { grams > result.left }
  }

  var places = List<Place>(), left: Int = stock
  for need in needs {
    place = Place { need, fits: need.grams is some(grams) and grams <= left }
    left -= place.held()
    places.push(place)
  }

  Queue { places, left }
}

// What a new order may take. While an order is short, whatever is left is kept for that one.
pub fn Queue.free(self) -> Int {
  if @is_short() { 0 } else { @left }
}

pub fn Queue.is_short(self) -> Bool { @places.any(place => not place.fits) }

pub fn Queue.place_of(self, order: Int) -> Place? {
  @places.first_where(place => place.need.order == order)
}

pub fn Queue.fits(self, order: Int) -> Bool { @place_of(order)?.fits == true }

// The most that an order can have from this lot without taking seed that another one holds.
pub fn Queue.room_for(self, order: Int) -> Int {
  place = @place_of(order) else return @free()
  if place.fits { place.held() + @free() } else { @left }
}
