// The sentences that describe a game.
import ./flight { draws_before_wave }
import ./game { Game }
import ./herd { Elephant, Island }
import ./load { Load }

pub fn describe(elephant: Elephant) -> Text {
  "{elephant.title}, {elephant.weight} t, for {elephant.destination.title}"
}

// Says what has just happened, or what to do next.
pub fn narration(game: Game) -> Text {
  match game.phase {
    :loading => loading_advice(game)
    :choosing(elephant) => "{describe(elephant)}. Which talon?"
    :flying => "Flying to {game.route[0].title}…"
    :landed(island) => arrival(game, island)
    :tipped => splash(game.flight.load.count() - game.flight.delivered.size)
    :over => "The island is under the sea."
  }
}

fn loading_advice(game: Game) -> Str {
  if game.load.is_empty() { return "The water is rising. Draw an elephant from the bag." }
  if game.bag.is_empty() { return "The bag is empty. Order your stops and take off." }
  match draws_before_wave - game.load.count() {
    0 => "Here comes the wave! Order your stops and take off."
    1 => "There's time for one last draw, if you dare."
    else => "Draw another, or order your stops and take off."
  }
}

fn arrival(game: Game, island: Island) -> Text {
  arrivals = game.flight.load.bound_for(island)
  fares = game.flight.fares_at(island)
  "{arrivals.size.with_noun("elephant", "elephants")} ashore at {island.title}, for {coins(fares)}."
}

fn splash(swimmers: Int) -> Text {
  "Splash! {swimmers.with_noun("elephant swims", "elephants swim")} back to the bag."
}

pub fn coins(amount: Int) -> Text { amount.with_noun("coin", "coins") }

pub fn balance(load: Load, limit: Int) -> Text {
  if load.lean() == 0 { return "Level" }
  side = if load.lean() < 0 { "left" } else { "right" }
  excess = if load.is_balanced(limit) { "" } else { ", which is too much" }
  "{load.lean().abs()} t heavier on the {side}{excess}"
}

// What can still be done about the takeoff warning.
pub fn remedy(game: Game) -> Str {
  if game.can_draw() or game.phase is :choosing(_) { return "Another elephant might fix it." }
  if game.load.is_balanced(game.limit()) {
    "Deliver as many as you can."
  } else {
    "Luckily, elephants can swim."
  }
}
