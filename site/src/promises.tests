import ./load { Side }
import ./playing { after_flights, loaded, poor_order }

test "a flight that tips pays for the stops before it, and ends at home" {
  game = after_flight(poor_order().replay())
  expect game.coins() == 24 and game.bag.has(:fortuna) and game.phase == :loading
}

test "those who would swim are those who then do" (draws: [(u32, Side); 10], count: u8) {
  var game = after_flights(each(0, 1, 3)).replay()
  for (roll, side) in draws[..1 + count % 10] {
    game.draw(roll)
    game.hang(side)
  }

  expect after_flight(game).bag.size == game.bag.size + game.would_swim()
}

test "a rescue of two coaxes lifts the warning, and can empty the pouch" {
  game = after_rescue(loaded([:maximus, :mimi, :mo], []).replay(), [:mo, :mimi])
  expect game.load.right == [:mo, :mimi] and game.pouch == 0 and not game.needs_warning()
}
