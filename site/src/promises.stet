// A proof that a whole flight goes as its plan said. It compares the plan with the game's moves.
import ./flight { tonnes_delivered }
import ./game { Game }
import ./load { total_weight }
import ./plan { Plan }
import ./route { is_safe_route }

// The page doesn't call this. It makes the same moves, with a pause after each.
pub fn after_flight(start: Game) -> Game {
  require start.can_take_off()
  claim terminates
  claim result.phase is :loading | :over and result.past_flights.size == start.past_flights.size + 1

  // The takeoff button's quote is what the player gets.
  claim result.coins() == start.coins() + Plan(start).fares

  // "Balanced all the way" is said exactly when nobody will have to swim back to the bag.
  claim (Plan(start).verdict == :balanced) == (result.bag == start.bag)

  var game = start
  game.take_off()
  spec is_safe = is_safe_route(start.load, start.route, start.limit())
  prove Plan(start).verdict is not none
  prove (Plan(start).verdict == :balanced) == is_safe
  spec quote = tonnes_to_come(start) * start.load.count()
  while game.is_away() {
    decreases moments_left(game)
    invariant if game.is_away() {
      game.flight.load == start.load and game.past_flights.size == start.past_flights.size
    } else {
      game.phase is :loading | :over
        and game.load.is_empty()
        and game.past_flights.size == start.past_flights.size + 1
    }

    invariant coins_by_the_end(game) == start.coins() + quote
    invariant if game.bag == start.bag {
      is_safe_route(game.load, game.route, game.limit()) == is_safe
    } else {
      not is_safe and game.load.is_empty()
    }

    fly_one_moment(edit game)
  }

  prove if is_safe { game.bag == start.bag }
  prove game.route.is_empty() and is_safe_route(game.load, game.route, game.limit())
  game
}

fn fly_one_moment(edit game: Game) {
  claim coins_by_the_end(game) == old coins_by_the_end(game)

  spec before = game
  game.fly_on()
  prove if game.phase is :landed(island) {
    before.route[0] == island and before.route[1..] == game.route and before.limit() == game.limit()
  }

  prove if game.phase is :landed(island) {
    tonnes_to_come(before) == total_weight(before.load.bound_for(island)) + tonnes_to_come(game)
  }

  prove if game.phase == :tipped { tonnes_to_come(before) == 0 and game.route.is_empty() }
  prove before.limit() == game.limit() or (before.route.is_empty() and game.route.is_empty())
  prove if game.phase is not :landed(_) { tonnes_to_come(before) == tonnes_to_come(game) }
}

spec fn coins_by_the_end(game: Game) -> Int {
  game.coins() + tonnes_to_come(game) * game.flight.load.count()
}

spec fn tonnes_to_come(game: Game) -> Int { tonnes_delivered(game.load, game.route, game.limit()) }

spec fn moments_left(game: Game) -> Int {
  match game.phase {
    :landed(_) => 2 * game.route.size + 3
    :flying => 2 * game.route.size + 2
    :tipped => 1
    else => 0
  }
}
