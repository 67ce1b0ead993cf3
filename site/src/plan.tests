import ./model { fewest_tonnes_to_move }
import ./playing { after_flights, board, draw, loaded }
import ./words

test "the same load gets a worse verdict as the weather worsens" {
  (flights, verdict, fares) =
    each((0, Verdict.balanced, 14), (1, :poor_order, 3), (2, :poor_order, 3), (3, :warning, 3))
  var story = after_flights(flights)
  board(edit story, [:cleo], [:marge])
  plan = Plan(story.replay())
  expect plan.verdict == verdict and plan.fares == fares and plan.full_fares == 14
}

test "there's no verdict on an empty bird, or once she's in the air" {
  expect Plan(Game()).verdict is none
  var story = loaded([:maximus], [])
  expect Plan(story.replay()).verdict == :warning
  story.play(:take_off)
  expect Plan(story.replay()).verdict is none
}

// Makes every draw that there is, and hangs it on each talon.
fn some_draw_lifts_warning(game: Game) -> Bool {
  for roll in 0..game.bag.size {
    for side in Side.all {
      var next = copy game
      next.draw(u32(roll))
      next.hang(side)
      if not next.needs_warning() { return true }
    }
  }

  false
}

fn expect_honest_remedy(game: Game) {
  if not game.needs_warning() { return }
  expect words.remedy(game).starts_with("Another elephant might fix it.")
    == some_draw_lifts_warning(game)
}

test "the warning holds out hope just when the next elephant could lift it" (
  draws: List<(u32, Side)>,
) {
  var game = after_flights(each(0, 1, 3)).replay()
  for (roll, side) in draws {
    game.draw(roll)
    expect_honest_remedy(game)
    game.hang(side)
    expect_honest_remedy(game)
  }
}

test "the warning names the fewest peanuts, just when a plain model says that the pouch has enough" (
  draws: [(Elephant, Side); 10],
) {
  set_time_limit(120s)
  (flights, limit, pouch) = each((0, 4, 3), (1, 3, 6), (3, 2, 12))
  var story = after_flights(flights), hung = List<(Elephant, Side)>()
  for (elephant, side) in draws {
    if not story.replay().bag.has(elephant) { continue }
    draw(edit story, elephant)
    expect peanuts_to_fix(story.replay()) is none
    story.play(:hang(side))
    hung.push((elephant, side))
    fewest = fewest_tonnes_to_move(hung, limit)
    is_due = fewest is some(tonnes) and 0 < tonnes <= pouch
    expect peanuts_to_fix(story.replay()) == if is_due { fewest } else { none }
  }
}
