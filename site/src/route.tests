import ./herd { Elephant }
import ./load { Side }
import ./model { some_order_is_balanced }

// It leans 2 left. Mango first swings it to 3 right, and Coral first to 5 left.
const two_stops = Load { left: [:magnus], right: [:cleo] }

expect find_safe_route(Load {}, 0) == some([])
expect find_safe_route(two_stops, 3) == some([:mango, :coral])
expect find_safe_route(two_stops, 2) is none

expect stops_reached(two_stops, [:mango, :coral], 3) == 2
expect stops_reached(two_stops, [:coral, :mango], 3) == 1
expect stops_reached(two_stops, [:mango, :coral], 1) == 0

test "a load that's level at takeoff may still have no safe route" {
  load = Load { left: [:maximus], right: [:colossa] }
  expect load.lean() == 0 and find_safe_route(load, 4) is none
}

test "a load that tips at takeoff has no safe route, though its one stop would level it" {
  expect find_safe_route(Load { left: [:magnus] }, 4) is none
}

type Limit = Int where 0 <= it <= 6

test "the search agrees with trying all 24 orders" (hung: List<(Elephant, Side)>, limit: Limit) {
  var load = Load {}
  for at, (elephant, side) in hung {
    load.hang(elephant, side)
    is_found = find_safe_route(load, limit) is not none
    expect is_found == some_order_is_balanced(hung[..at + 1], limit)
  }
}
