// The four flights of a game, and what each one earns.
import ./herd { Elephant, Island }
import ./load { Load, total_weight }
import ./route { stops_reached }

pub const flights_in_game = 4

// There's only time to draw this many elephants before the next wave reaches the bag.
pub const draws_before_wave = 10

// The weather of each flight in turn. The limit is the most by which the talons may differ.
pub table Weather | title: Str | limit: Int {
  breeze          | "Breeze"   | 4
  gusts           | "Gusts"    | 3
  rain            | "Rain"     | 3
  storm           | "Storm"    | 2
}

// `load` is what took off, and `delivered` is the part of it that has been put ashore.
pub data Flight { load: Load = Load {}, delivered: List<Elephant> = [] }

// The islands that this flight has stopped at so far.
pub fn Flight.visited(self) -> List<Island> {
  var islands = List<Island>()
  for elephant in @delivered {
    if not islands.has(elephant.destination) { islands.push(elephant.destination) }
  }

  islands
}

// Each tonne pays a coin for every elephant that took off, so a bigger load raises every fare.
pub fn Flight.fares(self) -> Int { total_weight(@delivered) * @load.count() }

pub fn Flight.fares_at(self, island: Island) -> Int {
  Flight { load: @load, delivered: @load.bound_for(island) }.fares()
}

// What a load pays if all of it arrives.
pub fn full_fares(load: Load) -> Int { Flight { load, delivered: load.passengers() }.fares() }

// What a load pays on this route, where the bird may tip before the end.
pub fn fares_on_route(load: Load, route: [Island], limit: Int) -> Int {
  reached = route[..stops_reached(load, route, limit)]
  Flight { load, delivered: reached.flat_map(island => load.bound_for(island)) }.fares()
}
