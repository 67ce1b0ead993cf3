// The sentences that describe a game.
import ./flight { draws_before_wave }
import ./game { Game }
import ./herd { Elephant, Island }
import ./load { Load, total_weight }
import ./plan { Plan, next_elephant_might_fix, peanuts_to_fix }
import ./story { Shuffle, Story }

pub fn describe(elephant: Elephant) -> Text {
  "{elephant.title}, {elephant.weight} t, for {elephant.destination.title}"
}

// Says what has just happened, or what to do next.
pub fn narration(game: Game) -> Text {
  match game.phase {
    :loading => loading_advice(game)
    :choosing(elephant) => "{describe(elephant)}. Which talon?"
    :flying => "Flying to {game.route[0].title}…"
    :landed(island) => arrival(game, island)
    :tipped => splash(game.flight.load.count() - game.flight.delivered.size)
    :over => ending(game.bag.size)
  }
}

fn loading_advice(game: Game) -> Str {
  if game.load.is_empty() { return "The water is rising. Draw an elephant from the bag." }
  if game.bag.is_empty() { return "The bag is empty. Order your stops and take off." }
  match draws_before_wave - game.load.count() {
    0 => "Here comes the wave! Order your stops and take off."
    1 => "There's time for one last draw, if you dare."
    else => "Draw another, or order your stops and take off."
  }
}

fn arrival(game: Game, island: Island) -> Text {
  arrivals = game.flight.load.bound_for(island)
  fares = game.flight.fares_at(island)
  "{arrivals.size.with_noun("elephant", "elephants")} ashore at {island.title}, for {coins(fares)}."
}

fn splash(swimmers: Int) -> Text {
  "Splash! {swimmers.with_noun("elephant swims", "elephants swim")} back to the bag."
}

pub fn coins(amount: Int) -> Text { amount.with_noun("coin", "coins") }

pub fn peanuts(amount: Int) -> Text { amount.with_noun("peanut", "peanuts") }

pub fn peanuts_wanted(elephant: Elephant, pouch: Int) -> Text {
  wish = "{elephant.title} wants {peanuts(elephant.weight)}."
  if elephant.weight <= pouch { return wish }
  "{wish} You're {peanuts(elephant.weight - pouch)} short."
}

pub fn balance(load: Load, limit: Int) -> Text {
  if load.lean() == 0 { return "Level" }
  side = if load.lean() < 0 { "left" } else { "right" }
  excess = if load.is_balanced(limit) { "" } else { ", which is too much" }
  "{load.lean().abs()} t heavier on the {side}{excess}"
}

// Why the quote is lower when she would tip.
pub fn shortfall(delivered: [Elephant], load: Load) -> Text {
  "{delivered.size} of {load.count()} would be delivered: {total_weight(delivered)} t × {delivered.size}"
}

pub const poor_order_title = "This order would tip her"
pub const better_order = "A different order stays balanced. Drag the stops to find it."

pub const warning_title = "Takeoff warning"

// The plan runs this on from its title, and the box capitalizes it.
pub fn warning(game: Game) -> Text { "no order of stops stays balanced. {remedy(game)}" }

pub fn capitalized(sentence: Str) -> Text { sentence[..1].upper_ascii() + sentence[1..] }

// What a takeoff that tips would come to.
pub fn losses(plan: Plan) -> Text {
  "{plan.swimmers} would swim, and the flight would pay {plan.fares} of {coins(plan.full_fares)}."
}

// What can still be done about the takeoff warning.
pub fn remedy(game: Game) -> Text {
  var sentences = List<Text>()
  if next_elephant_might_fix(game) {
    sentences.push("Another elephant might fix it.")
  } else if game.can_draw() or game.phase is :choosing(_) {
    sentences.push("The next elephant won't be enough to fix it.")
  }

  if peanuts_to_fix(game) is some(fewest) { sentences.push("{peanuts(fewest)} could fix it.") }
  if not sentences.is_empty() { return sentences.join(" ") }
  if game.load.is_balanced(game.limit()) {
    "Deliver as many as you can."
  } else {
    "Luckily, elephants can swim."
  }
}

fn ending(left_behind: Int) -> Text {
  if left_behind == 0 { return "Every last elephant is ashore!" }
  "The island is gone. {left_behind.with_noun("elephant sails", "elephants sail")} off in the bag, free of charge."
}

pub table rank(total: Int) -> Str {
  0..=399    => "Fledgling"
  400..=699  => "Puddle Jumper"
  700..=949  => "Island Hopper"
  950..=1099 => "Jumbo Jet"
  else       => "Roc Star"
}

pub fn shuffle_name(shuffle: Shuffle) -> Text {
  if shuffle is :daily(date) { "The bag for {date}" } else { "A fresh bag" }
}

// A day's bag has no date to show before its first draw, which may come after midnight.
pub fn bag_in_play(story: Story) -> Text {
  if story.awaits_date() { "Today's bag" } else { shuffle_name(story.shuffle) }
}

// A result to send to a friend, which gives away none of the draws.
pub fn summary(game: Game, shuffle: Shuffle) -> Text {
  flights = game.past_flights.map(flight => {
    safe = flight.delivered.size
    "🐘".repeat(safe) + "💦".repeat(flight.load.count() - safe) + "🥜".repeat(flight.coaxed.size)
  })

  """
    Two Talons of Elephants
    {shuffle_name(shuffle)}: {coins(game.coins())} ({rank(game.coins())})
    {flights.join("\n")}
    """
}
