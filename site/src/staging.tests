import ./playing { loaded }

test "the heavier talon hangs lower" {
  game = loaded([:marge], [:coco]).replay()
  expect tilt_degrees(game) == -3.0
  expect talon_point(game, :left).y > talon_point(game, :right).y
}

test "a bunch of any size stays on its side, with no two elephants in one place" {
  bunch = figures(loaded([], Elephant.all[..each(1..11)]).replay())
  for i, one in bunch {
    expect 50.0 < one.at.x < 320.0
    expect bunch[..i].all(
      other => (one.at.x - other.at.x).abs() > 90.0 or one.at.y - other.at.y > 70.0
    )
  }
}

test "those who got off stay on their island, while the rest fall in the open sea" {
  var story = loaded([:maximus], [:colossa])
  story.moves += [:take_off, :fly_on, :fly_on, :fly_on]
  shown = figures(story.replay()).map(figure => (figure.elephant, figure.pose, figure.at.x))
  expect shown == [(:maximus, :ashore, -1000.0), (:colossa, :swimming, 0.0)]
}
