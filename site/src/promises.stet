// Proofs that a whole flight, and a rescue by peanuts, go as the plan said. They compare the plan
// with the game's moves.
import ./flight { number_delivered, tonnes_delivered }
import ./game { Game }
import ./herd { Elephant }
import ./load { total_weight }
import ./plan { Plan, would_rescue }
import ./rescue { after_coaxes, price }
import ./route { is_safe_route }

// The page doesn't call this. It makes the same moves, with a pause after each.
pub fn after_flight(start: Game) -> Game {
  require start.can_take_off()
  claim terminates
  claim result.phase is :loading | :over and result.past_flights.size == start.past_flights.size + 1

  // The takeoff button's quote is what the player gets.
  claim result.fares() == start.fares() + Plan(start).fares

  // That's the tonnes that have really gone ashore, times the elephants that have.
  claim result.fares() - start.fares()
    == (tonnes_ashore(result) - tonnes_ashore(start)) * (result.ashore.size - start.ashore.size)

  // "Balanced all the way" is said exactly when nobody will have to swim back to the bag.
  claim (Plan(start).verdict == :balanced) == (result.bag == start.bag)

  // As many swim back to the bag as the question before takeoff says.
  claim result.bag.size - start.bag.size == Plan(start).swimmers

  // She brings home the peanuts that the button offered. That's one for each unused draw, up to 3,
  // unless anyone has had to swim or it's the fourth flight.
  claim result.pouch == start.pouch + start.would_gather()
  claim start.would_gather()
    == if result.bag == start.bag and start.past_flights.size < 3 {
      min(10 - start.load.count(), 3)
    } else {
      0
    }

  proof gathers_only_if_safe(start)
  var game = start
  game.take_off()
  prove game.flight.rate == number_to_come(start) and tonnes_to_come(game) == tonnes_to_come(start)
  fly_home(edit game)

  // The flight has earned what was still to come at takeoff.
  prove game.fares_earned() == start.fares_earned() + tonnes_to_come(start) * number_to_come(start)
  prove tonnes_ashore(game) - tonnes_ashore(start) == tonnes_to_come(start)
  prove game.ashore.size - start.ashore.size == number_to_come(start)
  proof no_stops_means_nobody_aboard(game)
  game
}

proof fn gathers_only_if_safe(game: Game) {
  require game.can_take_off()
  claim game.would_gather()
    == if is_safe(game) and game.past_flights.size < 3 { min(10 - game.load.count(), 3) } else { 0 }
}

// The page doesn't call this either. The game accepts each coax of a rescue that the warning
// counts.
pub fn after_rescue(start: Game, coaxes: [Elephant]) -> Game {
  proved require start.can_take_off() and would_rescue(start, coaxes)
  claim result.can_take_off() and not result.needs_warning()
  claim result.pouch == start.pouch - price(coaxes)

  prove every one in coaxes { start.load.count_of(one) == 1 } by { is_aboard_once(start, one) }
  var game = start
  coax_each(edit game, coaxes)
  game
}

proof fn is_aboard_once(game: Game, elephant: Elephant) {
  claim if game.load.passengers().has(elephant) { game.load.count_of(elephant) == 1 }
}

fn coax_each(edit game: Game, coaxes: [Elephant]) {
  proved require game.can_take_off() and price(coaxes) <= game.pouch
  proved require every one in coaxes { game.load.count_of(one) == 1 }
  claim game.load == after_coaxes(old game.load, coaxes)
  claim game.pouch == old game.pouch - price(coaxes)
  claim game.can_take_off() and game.limit() == old game.limit()

  first = coaxes.first() else return
  game.coax(first)
  coax_each(edit game, coaxes[1..])
}

fn fly_home(edit game: Game) {
  proved require game.is_away()
  claim terminates
  claim game.phase is :loading | :over and game.past_flights.size == old game.past_flights.size + 1
  claim game.fares_earned() == old (game.fares_earned() + fares_to_come(game))
  claim ashore_at_end(game) == old ashore_at_end(game) and game.route.is_empty()
  claim (game.bag == old game.bag) == old is_safe(game)
  claim game.pouch == old (game.pouch + game.flight.gathered)

  spec start = game
  while game.is_away() {
    decreases moments_left(game)
    invariant game.past_flights.size == start.past_flights.size + if game.is_away() { 0 } else { 1 }
    invariant game.fares_earned() + fares_to_come(game)
      == start.fares_earned() + fares_to_come(start)
    invariant game.pouch + game.flight.gathered == start.pouch + start.flight.gathered
    invariant if game.bag == start.bag {
      is_safe(game) == is_safe(start)
    } else {
      not is_safe(start) and game.route.is_empty()
    }

    fly_one_moment(edit game)
  }
}

fn fly_one_moment(edit game: Game) {
  proved require game.is_away()
  claim moments_left(game) < old moments_left(game)
  claim ashore_at_end(game) == old ashore_at_end(game)
  claim game.fares_earned() + fares_to_come(game) == old (game.fares_earned() + fares_to_come(game))

  spec before = game
  game.fly_on()
  proof no_stops_means_nobody_aboard(game)

  // The tonnes that pay at a stop are just those that are no longer to come.
  prove if game.phase is :landed(island) {
    tonnes_to_come(before) == total_weight(before.load.bound_for(island)) + tonnes_to_come(game)
  }
}

proof fn no_stops_means_nobody_aboard(game: Game) {
  claim game.route.is_empty() == game.load.is_empty()
  claim if game.route.is_empty() { is_safe(game) }
}

spec fn is_safe(game: Game) -> Bool { is_safe_route(game.load, game.route, game.limit()) }

spec fn fares_to_come(game: Game) -> Int { tonnes_to_come(game) * game.flight.rate }

spec fn tonnes_to_come(game: Game) -> Int { tonnes_delivered(game.load, game.route, game.limit()) }

spec fn number_to_come(game: Game) -> Int { number_delivered(game.load, game.route, game.limit()) }

spec fn tonnes_ashore(game: Game) -> Int { game.ashore.sum(elephant => elephant.weight) }

// The tonnes and the elephants that will be ashore once this flight is over.
spec fn ashore_at_end(game: Game) -> (Int, Int) {
  (tonnes_ashore(game) + tonnes_to_come(game), game.ashore.size + number_to_come(game))
}

spec fn moments_left(game: Game) -> Int {
  match game.phase {
    :landed(_) => 2 * game.route.size + 3
    :flying => 2 * game.route.size + 2
    :tipped => 1
    else => 0
  }
}
