import ./playing { loaded }

test "a flight that tips pays for the stops before it, and ends at home" {
  game = after_flight(loaded([:mo, :marge, :cecil], [:fortuna]).replay())
  expect game.coins() == 24 and game.bag.has(:fortuna) and game.phase == :loading
}

test "a rescue of two coaxes lifts the warning, and can empty the pouch" {
  game = after_rescue(loaded([:maximus, :mimi, :mo], []).replay(), [:mo, :mimi])
  expect game.load.right == [:mo, :mimi] and game.pouch == 0 and not game.needs_warning()
}
