import ./herd { Elephant }

fn first_draws(shuffle: Shuffle, between: [Move]) -> List<Elephant> {
  var story = Story { shuffle }
  for _ in 0..6 {
    story.play(story.next_draw())
    for move in between { story.play(move) }
    story.play(:hang(:left))
  }

  story.replay().load.left
}

fn daily(date: Str) -> Shuffle { :daily(Date.parse(date) else panic("that isn't a date")) }

test "a day's bag gives the same draws, whatever else is pressed, and the next day's differs" {
  draws = first_draws(daily("2027-01-08"), [])
  expect first_draws(daily("2027-01-08"), [:draw(7), :take_off, :move_stop(:fern, 0)]) == draws
  expect first_draws(daily("2027-01-09"), []) != draws
}

test "any list of moves can be saved, read and replayed" (moves: List<Move>) {
  story = Story { shuffle: daily("2027-01-08"), moves }
  expect json.decode<Story>(json.encode(story)).replay() == story.replay()
}

test "only a finished game that beats the record replaces it" {
  // Mo, Mimi and Milo fly alone, for 1 + 2 + 2 coins, and then Mabel tips the bird in the storm.
  (flights, before, after) = each((3, 0, 0), (4, 0, 5), (4, 50, 50))
  var story = Story { shuffle: :fresh(1), earlier_best: before }
  for _ in 0..flights {
    story.moves += [:draw(0), :hang(:left), :take_off, :fly_on, :fly_on]
  }

  story.start_over(:fresh(2))
  expect story == Story { shuffle: :fresh(2), earlier_best: after }
}
