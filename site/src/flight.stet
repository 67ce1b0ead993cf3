// The four flights of a game, and what each one earns.
import ./herd { Elephant, Island }
import ./load { Load, stop_splits_load, total_weight }
import ./route { is_route_for, is_safe_route, rest_is_a_route }

pub const flights_in_game = 4

// There's only time to draw this many elephants before the next wave reaches the bag.
pub const draws_before_wave = 10

// The weather of each flight in turn. The limit is the most by which the talons may differ.
pub table Weather | title: Str | limit: Int {
  breeze          | "Breeze"   | 4
  gusts           | "Gusts"    | 3
  rain            | "Rain"     | 3
  storm           | "Storm"    | 2
}

// `load` is what took off, and `delivered` is the part of it that has been put ashore. `rate` is
// what each tonne pays: a coin for each elephant that the whole flight delivers. `gathered` is the
// peanuts that it brings home. Like the rate, that's known at takeoff. `coaxed` has an entry for
// each coax that was made as she was loaded.
pub data Flight {
  load: Load = Load {},
  rate: Int = 0,
  gathered: Int = 0,
  delivered: List<Elephant> = [],
  coaxed: List<Elephant> = [],
}

// The islands that this flight has stopped at so far.
pub fn Flight.visited(self) -> List<Island> {
  var islands = List<Island>()
  for elephant in @delivered {
    if not islands.has(elephant.destination) { islands.push(elephant.destination) }
  }

  islands
}

pub spec fn Flight.fares_earned(self) -> Int { @delivered.sum(elephant => elephant.weight) * @rate }

pub spec fn Flight.tonnes_coaxed(self) -> Int { @coaxed.sum(elephant => elephant.weight) }

// It's inline so that a caller who knows the size of the load can prove that it doesn't overflow.
pub inline fn Flight.fares(self) -> Int {
  claim result == @fares_earned()

  total_weight(@delivered) * @rate
}

pub proof fn fares_are_small(flight: Flight) {
  require flight.delivered.size <= flight.rate <= 10
  claim 0 <= flight.fares_earned() <= 600
}

pub fn Flight.fares_at(self, island: Island) -> Int {
  claim result == total_weight(@load.bound_for(island)) * @rate

  Flight { ..self, delivered: @load.bound_for(island) }.fares()
}

// What a whole flight pays, if it delivers just these.
pub fn fares_for(delivered: [Elephant]) -> Int {
  claim result == delivered.sum(elephant => elephant.weight) * delivered.size

  total_weight(delivered) * delivered.size
}

// What a load pays if all of it arrives.
pub fn full_fares(load: Load) -> Int {
  claim result == (load.weight(:left) + load.weight(:right)) * load.count()

  fares_for(load.passengers())
}

// The tonnes that get off along a route, until it ends or the bird tips.
pub spec fn tonnes_delivered(load: Load, route: [Island], limit: Int) -> Int {
  first = route.first() else return 0
  if not load.is_balanced(limit) { return 0 }
  total_weight(load.bound_for(first)) + tonnes_delivered(load.after_stop(first), route[1..], limit)
}

// How many elephants get off along a route, until it ends or the bird tips.
pub spec fn number_delivered(load: Load, route: [Island], limit: Int) -> Int {
  claim result >= 0

  first = route.first() else return 0
  if not load.is_balanced(limit) { return 0 }
  load.bound_for(first).size + number_delivered(load.after_stop(first), route[1..], limit)
}

// Who gets off along this route, where the bird may tip before the end.
pub fn delivered_on(load: Load, route: [Island], limit: Int) -> List<Elephant> {
  claim result.sum(elephant => elephant.weight) == tonnes_delivered(load, route, limit)
  claim result.size == number_delivered(load, route, limit) and result.size <= load.count()

  var delivered = List<Elephant>(), aboard = load
  for at, island in route {
    invariant delivered.size + aboard.count() == load.count()
    invariant tonnes_delivered(load, route, limit)
      == delivered.sum(elephant => elephant.weight) + tonnes_delivered(aboard, route[at..], limit)
    invariant number_delivered(load, route, limit)
      == delivered.size + number_delivered(aboard, route[at..], limit)

    if not aboard.is_balanced(limit) { break }
    proof stop_splits_load(aboard, island)
    delivered += aboard.bound_for(island)
    aboard = aboard.after_stop(island)
  }

  delivered
}

pub proof fn safe_route_delivers_all(load: Load, route: [Island], limit: Int) {
  require is_route_for(load, route) and limit >= 0 and load.count() <= 10
  claim is_safe_route(load, route, limit) == (number_delivered(load, route, limit) >= load.count())

  if route.size > 0 {
    rest_is_a_route(load, route)
    stop_splits_load(load, route[0])
    safe_route_delivers_all(load.after_stop(route[0]), route[1..], limit)
  }
}
