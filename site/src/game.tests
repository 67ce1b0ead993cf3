import ./flight { fares_for }
import ./route { stops_reached }

fn board(edit game: Game, elephants: [Elephant], side: Side) {
  for elephant in elephants {
    game.draw(u32(game.bag.find(elephant) else panic("{elephant.title} isn't in the bag")))
    game.hang(side)
  }
}

fn loaded(left: [Elephant], right: [Elephant]) -> Game {
  var game = Game()
  board(edit game, left, :left)
  board(edit game, right, :right)
  game
}

// Flies a whole flight, and returns the phases that it went through.
fn fly(edit game: Game) -> ignorable List<Phase> {
  var phases = List<Phase>()
  game.take_off()
  while game.is_away() {
    phases.push(game.phase)
    game.fly_on()
  }

  phases
}

test "a drawn elephant has to be hung before another draw or a takeoff" {
  var game = loaded([:mo], [])
  game.draw(0)
  game.draw(5)
  game.take_off()
  expect game.phase == :choosing(:mimi) and game.bag.size == 31
  game.hang(:right)
  game.hang(:left)
  expect game.load == Load { left: [:mo], right: [:mimi] } and game.bag.size == 30
}

test "an empty bird doesn't take off" {
  var game = Game()
  expect fly(edit game) == []
}

test "the wave stops an eleventh draw" {
  var game = loaded(Elephant.all[..9], [])
  expect game.can_draw()
  board(edit game, [:lu], :left)
  expect not game.can_draw() and game.can_take_off()
}

test "stops are listed as they're needed, and can be moved within the route" {
  var game = loaded([:lu, :mo], [:leo, :fig])
  expect game.route == [:luna, :mango, :fern]
  game.move_stop(:luna, 2)
  game.move_stop(:coral, 0)
  game.move_stop(:mango, 3)
  game.move_stop(:fern, -1)
  expect game.route == [:mango, :fern, :luna]
}

test "a balanced route delivers everyone" {
  var game = loaded([:magnus], [:cleo])
  expect fly(edit game) == [:flying, :landed(:mango), :flying, :landed(:coral)]
  expect game.ashore == [:magnus, :cleo] and game.coins() == 16 and game.limit() == 3
}

test "the same load tips in the other order, and only the first stop pays" {
  var game = loaded([:magnus], [:cleo])
  game.move_stop(:coral, 0)
  expect not game.needs_warning()
  expect fly(edit game) == [:flying, :landed(:coral), :flying, :tipped]
  expect game.ashore == [:cleo] and game.bag.has(:magnus) and game.coins() == 3
}

test "another elephant can lift the warning" {
  var game = loaded([:maximus], [:colossa])
  expect game.needs_warning()
  board(edit game, [:mabel], :right)
  expect not game.needs_warning()
}

test "the game is over after four flights, even if they all tip" {
  var game = Game()
  for _ in 0..4 {
    expect game.phase == :loading
    board(edit game, [:maximus], :left)
    expect fly(edit game) == [:flying, :tipped]
  }

  expect game.phase == :over and game.fares() == 0 and game.coins() == 60 and not game.can_draw()
}

test "a flight that delivers everyone gathers a peanut for each unused draw, 3 at most" {
  (aboard, gathered) = each((1, 3), (6, 3), (7, 3), (8, 2), (9, 1), (10, 0))
  queue = [Elephant.mimi, :milo, :coco, :chip, :fifi, :finn, :lola, :leo, :lottie, :lenny]
  var game = Game()
  expect game.would_gather() == 0
  for at, elephant in queue[..aboard] { board(edit game, [elephant], Side.all[at % 2]) }
  expect game.would_gather() == gathered and game.pouch == 3
  fly(edit game)
  expect game.pouch == 3 + gathered and game.past_flights[0].gathered == gathered
}

test "a draw is used as soon as it's made" {
  var game = loaded([:mimi, :coco, :fifi, :lola], [:milo, :chip, :finn, :leo])
  game.draw(0)
  expect game.would_gather() == 1
}

test "the fourth flight gathers nothing" {
  var game = Game()
  for (elephant, offer, pouch) in [(Elephant.mo, 3, 6), (:cub, 3, 9), (:fig, 3, 12), (:lu, 0, 12)] {
    board(edit game, [elephant], :left)
    expect game.would_gather() == offer
    fly(edit game)
    expect game.pouch == pouch
  }
}

test "a coax costs a peanut a tonne each way, and keeps the order of the stops" {
  var game = loaded([:cub, :maximus], [:fifi])
  game.move_stop(:fern, 0)
  game.coax(:cub)
  expect game.load == Load { left: [:maximus], right: [:fifi, :cub] } and game.pouch == 2
  game.coax(:cub)
  expect game.load == Load { left: [:maximus, :cub], right: [:fifi] } and game.pouch == 1
  expect game.route == [:fern, :coral, :mango] and game.flight.coaxed == [:cub, :cub]
}

test "a coax can empty the pouch, even after the wave" {
  var game = loaded(Elephant.all[..10], [])
  game.coax(:mabel)
  expect game.load.right == [:mabel] and game.pouch == 0
}

test "a coax changes nothing if it's too dear, or the elephant isn't aboard" {
  var game = loaded([:marge, :mimi], [])
  game.coax(each(Elephant.marge, Elephant.mo))
  expect game == loaded([:marge, :mimi], [])
}

test "nobody can be coaxed while an elephant waits to be hung, or at any moment of a flight" {
  var game = loaded([:mo, :lu], [])
  game.draw(0)
  while game.past_flights.is_empty() {
    var tried = copy game
    for elephant in Elephant.all { tried.coax(elephant) }
    expect tried == game
    game.fly_on()
    game.hang(:right)
    game.take_off()
  }
}

test "every flight goes as its forecast said" (flights: List<List<(u32, Side)>>) {
  var game = Game()
  for draws in flights {
    for (roll, side) in draws {
      game.draw(roll)
      game.hang(side)
    }

    reached = game.route[..stops_reached(game.load, game.route, game.limit())]
    arriving = reached.flat_map(island => game.load.bound_for(island))
    ashore = game.ashore + arriving
    fares = game.fares() + arriving.sum(elephant => elephant.weight * arriving.size)
    expect game.fares() + fares_for(delivered_on(game.load, game.route, game.limit())) == fares
    fly(edit game)
    expect game.ashore == ashore and game.fares() == fares
    expect game.phase == :over or game.can_draw()
  }
}
