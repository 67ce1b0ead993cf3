// What the flight plan tells the player. It's worked out from the game alone, so a view can't give
// it the wrong load, route or weather.
import ./flight { delivered_on, fares_for, full_fares, number_delivered, tonnes_delivered }
import ./game { Game }
import ./herd { Elephant, Island }
import ./load { Side, total_weight }
import ./rescue { cheapest_rescue, is_rescue, price }
import ./route { Stop, find_safe_route, forecast, is_safe_route }

pub type Verdict = balanced | poor_order | warning

// This order of stops would put `delivered` ashore, for `fares`, and leave `swimmers` in the sea.
// Delivering everyone pays `full_fares`.
pub data Plan {
  stops: List<Stop>,
  verdict: Verdict?,
  delivered: List<Elephant>,
  swimmers: Int,
  fares: Int,
  full_fares: Int,
}

pub fn Plan.new(game: Game) -> Plan {
  claim terminates
  claim never panics except ["deep recursion"]
  claim result.stops == forecast(game.load, game.route, game.limit())
  spec tonnes = tonnes_delivered(game.load, game.route, game.limit())
  spec number = number_delivered(game.load, game.route, game.limit())
  claim result.delivered.sum(one => one.weight) == tonnes and result.delivered.size == number
  claim result.swimmers == game.load.count() - number
  claim result.fares == tonnes * number
  claim result.full_fares == full_fares(game.load)
  claim (result.verdict is not none) == (game.is_boarding() and not game.load.is_empty())
  claim (result.verdict == :warning) == game.needs_warning()
  claim if result.verdict is some(verdict) {
    (verdict == :balanced) == is_safe_route(game.load, game.route, game.limit())
  }

  // The player is never sent to look for an order that isn't there.
  claim if result.verdict == :poor_order {
    any route: List<Island> { is_safe_route(game.load, route, game.limit()) }
  }

  stops = forecast(game.load, game.route, game.limit())
  prove if stops.size > 0 and stops[stops.size - 1].is_reached {
    is_safe_route(game.load, game.route, game.limit())
  }

  delivered = delivered_on(game.load, game.route, game.limit())
  Plan {
    verdict: verdict_on(game, stops),
    stops,
    fares: fares_for(delivered),
    delivered,
    swimmers: game.would_swim(),
    full_fares: full_fares(game.load),
  }
}

// A poor order isn't a reason for the warning, as long as there's a better one.
fn verdict_on(game: Game, stops: [Stop]) -> Verdict? {
  if not game.is_boarding() or stops.is_empty() { return none }
  if game.needs_warning() { return :warning }
  if stops.all(stop => stop.is_reached) { :balanced } else { :poor_order }
}

// The fewest peanuts that would lift the warning, if the player may coax and has that many.
pub fn peanuts_to_fix(game: Game) -> Int? {
  claim terminates
  claim never panics except ["deep recursion"]
  claim (result is not none)
    == (game.can_take_off()
      and game.needs_warning()
      and any coaxes: List<Elephant> { would_rescue(game, coaxes) })
  claim if result is some(fewest) {
    any coaxes: List<Elephant> { would_rescue(game, coaxes) and price(coaxes) == fewest }
  }

  claim if result is some(fewest) {
    every coaxes: List<Elephant> {
      if would_rescue(game, coaxes) { price(coaxes) >= fewest }
    }
  }

  // The player is never offered a fix that's free, or that they can't pay for.
  claim if result is some(fewest) { 1 <= fewest <= game.pouch }

  if not (game.can_take_off() and game.needs_warning()) { return none }
  total_weight(try cheapest_rescue(game.load, game.load.passengers(), game.limit(), game.pouch))
}

pub spec fn would_rescue(game: Game, coaxes: [Elephant]) -> Bool {
  is_rescue(coaxes, game.load, game.load.passengers(), game.limit(), game.pouch)
}

// Whether the next elephant to board could leave the load with a balanced order.
pub fn next_elephant_might_fix(game: Game) -> Bool {
  claim terminates
  claim never panics except ["deep recursion"]
  claim result == any one: Elephant {
    may_board_next(game, one) and (would_fix(game, one, :left) or would_fix(game, one, :right))
  }

  if game.phase is :choosing(drawn) { return could_fix(game, drawn) }
  game.can_draw() and game.bag.any(elephant => could_fix(game, elephant))
}

fn could_fix(game: Game, elephant: Elephant) -> Bool {
  claim result == (would_fix(game, elephant, :left) or would_fix(game, elephant, :right))

  find_safe_route(game.load.with_hung(elephant, :left), game.limit()) is not none
    or find_safe_route(game.load.with_hung(elephant, :right), game.limit()) is not none
}

spec fn may_board_next(game: Game, elephant: Elephant) -> Bool {
  game.phase == :choosing(elephant) or (game.can_draw() and game.bag.has(elephant))
}

spec fn would_fix(game: Game, elephant: Elephant, side: Side) -> Bool {
  any route: List<Island> {
    is_safe_route(game.load.with_hung(elephant, side), route, game.limit())
  }
}
