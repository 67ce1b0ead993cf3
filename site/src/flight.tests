const three = Load { left: [:maximus], right: [:cleo, :fifi] }

expect Weather.all.size == flights_in_game
expect full_fares(Load {}) == 0 and full_fares(three) == 33

test "only those who are delivered pay, at the rate of the whole load" {
  expect Flight { load: three }.fares() == 0
  expect Flight { load: three, delivered: [:cleo] }.fares() == 9
}
