import ./playing { loaded }

test "a flight that tips pays for the stops before it, and ends at home" {
  game = after_flight(loaded([:mo, :marge, :cecil], [:fortuna]).replay())
  expect game.coins() == 24 and game.bag.has(:fortuna) and game.phase == :loading
}
