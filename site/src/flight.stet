// The four flights of a game, and what each one earns.
import ./herd { Elephant, Island }
import ./load { Load, total_weight }

pub const flights_in_game = 4

// There's only time to draw this many elephants before the next wave reaches the bag.
pub const draws_before_wave = 10

// The weather of each flight in turn. The limit is the most by which the talons may differ.
pub table Weather | title: Str | limit: Int {
  breeze          | "Breeze"   | 4
  gusts           | "Gusts"    | 3
  rain            | "Rain"     | 3
  storm           | "Storm"    | 2
}

// `load` is what took off, and `delivered` is the part of it that has been put ashore.
pub data Flight { load: Load = Load {}, delivered: List<Elephant> = [] }

// The islands that this flight has stopped at so far.
pub fn Flight.visited(self) -> List<Island> {
  var islands = List<Island>()
  for elephant in @delivered {
    if not islands.has(elephant.destination) { islands.push(elephant.destination) }
  }

  islands
}

// Each tonne pays a coin for every elephant that took off, so a bigger load raises every fare.
pub spec fn Flight.earned(self) -> Int {
  @delivered.sum(elephant => elephant.weight) * (@load.left.size + @load.right.size)
}

// It's inline so that a caller who knows the size of the load can prove that it doesn't overflow.
pub inline fn Flight.fares(self) -> Int {
  claim result == @earned()

  total_weight(@delivered) * @load.count()
}

pub proof fn fares_are_small(flight: Flight) {
  require flight.delivered.size <= flight.load.count() <= 10
  claim 0 <= flight.earned() <= 600
}

pub fn Flight.fares_at(self, island: Island) -> Int {
  Flight { load: @load, delivered: @load.bound_for(island) }.fares()
}

// What a load pays if all of it arrives.
pub fn full_fares(load: Load) -> Int {
  claim result == (load.weight(:left) + load.weight(:right)) * load.count()

  Flight { load, delivered: load.passengers() }.fares()
}

// The tonnes that get off along a route, until it ends or the bird tips.
pub spec fn tonnes_delivered(load: Load, route: [Island], limit: Int) -> Int {
  first = route.first() else return 0
  if not load.is_balanced(limit) { return 0 }
  total_weight(load.bound_for(first)) + tonnes_delivered(load.after_stop(first), route[1..], limit)
}

// What a load pays on this route, where the bird may tip before the end.
pub fn fares_on_route(load: Load, route: [Island], limit: Int) -> Int {
  claim result == tonnes_delivered(load, route, limit) * load.count()

  Flight { load, delivered: arrivals(load, route, limit) }.fares()
}

fn arrivals(load: Load, route: [Island], limit: Int) -> List<Elephant> {
  claim result.sum(elephant => elephant.weight) == tonnes_delivered(load, route, limit)

  first = route.first() else return []
  if not load.is_balanced(limit) { return [] }
  load.bound_for(first) + arrivals(load.after_stop(first), route[1..], limit)
}
