import ./playing { after_flights, board, loaded }

test "the same load gets a worse verdict as the weather worsens" {
  (flights, verdict, fares) =
    each((0, Verdict.balanced, 14), (1, :poor_order, 6), (2, :poor_order, 6), (3, :warning, 6))
  var story = after_flights(flights)
  board(edit story, [:cleo], [:marge])
  plan = Plan(story.replay())
  expect plan.verdict == verdict and plan.fares == fares and plan.most == 14
}

test "there's no verdict on an empty bird, or once she's in the air" {
  expect Plan(Game()).verdict is none
  var story = loaded([:maximus], [])
  expect Plan(story.replay()).verdict == :warning
  story.play(:take_off)
  expect Plan(story.replay()).verdict is none
}
