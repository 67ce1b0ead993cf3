import ./herd { Elephant }
import ./load { Side }

// It leans 2 left. Mango first swings it to 3 right, and Coral first to 5 left.
const two_stops = Load { left: [:magnus], right: [:cleo] }

expect find_safe_route(Load {}, 0) == some([])
expect find_safe_route(two_stops, 3) == some([:mango, :coral])
expect find_safe_route(two_stops, 2) is none

expect stops_reached(two_stops, [:mango, :coral], 3) == 2
expect stops_reached(two_stops, [:coral, :mango], 3) == 1
expect stops_reached(two_stops, [:mango, :coral], 1) == 0

test "a load that's level at takeoff may still have no safe route" {
  load = Load { left: [:maximus], right: [:colossa] }
  expect load.lean() == 0 and find_safe_route(load, 4) is none
}

test "a load that tips at takeoff has no safe route, though its one stop would level it" {
  expect find_safe_route(Load { left: [:magnus] }, 4) is none
}

// A plain model, which shares no code with the search. It lists all 24 orders of the islands, and
// adds up who is still aboard before each stop.
fn some_order_is_balanced(hung: [(Elephant, Side)], limit: Int) -> Bool {
  for code in 0..256 {
    order = [code % 4, code / 4 % 4, code / 16 % 4, code / 64].map(at => Island.all[at])
    if Set.of(order).size < 4 { continue }
    if [0, 1, 2, 3].all(done => lean_of(hung, order[done..]).abs() <= limit) { return true }
  }

  false
}

fn lean_of(hung: [(Elephant, Side)], ahead: [Island]) -> Int {
  var lean = 0
  for (elephant, side) in hung {
    if not ahead.has(elephant.destination) { continue }
    lean += if side == :left { -elephant.weight } else { elephant.weight }
  }

  lean
}

type Limit = Int where 0 <= it <= 6

test "the search agrees with trying all 24 orders" (hung: List<(Elephant, Side)>, limit: Limit) {
  var load = Load {}
  for at, (elephant, side) in hung {
    load.hang(elephant, side)
    is_found = find_safe_route(load, limit) is not none
    expect is_found == some_order_is_balanced(hung[..at + 1], limit)
  }
}
