const three = Load { left: [:maximus], right: [:cleo, :fifi] }

expect Weather.all.size == flights_in_game
expect full_fares(Load {}) == 0 and full_fares(three) == 33

test "only those who are delivered pay, and only they raise the rate" {
  expect fares_for([]) == 0 and fares_for([:cleo]) == 3 and fares_for([:cleo, :fifi]) == 10
}

test "a stop pays at the whole flight's rate, though the rest have yet to get off" {
  expect Flight { load: three, rate: 2 }.fares() == 0
  expect Flight { load: three, rate: 2, delivered: [:cleo] }.fares() == 6
}
