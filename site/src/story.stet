// A game is saved as its moves. Replaying them goes through the rules, so even a save that was
// edited by hand gives a game that keeps them.
import json { Json }
import random
import time { Date }
import ./game { Game }
import ./herd { Elephant, Island }
import ./load { Side }
import ./route { is_safe_route }

// Everyone who plays a day's bag gets the same shuffle.
pub type Shuffle = daily(Date) | fresh(seed: Int)
pub Shuffle is Json

pub type Move =
  | draw(roll: u32)
  | hang(Side)
  | move_stop(island: Island, to: Int)
  | take_off
  | fly_on
  | coax(Elephant)

pub Move is Json

pub data Story { shuffle: Shuffle, moves: List<Move> = [], earlier_best: Int = 0 }
pub Story is Json

fn Shuffle.seed(self) -> Int {
  match self {
    :daily(date) => Int(date.year) * 10_000 + Int(date.month) * 100 + Int(date.day)
    :fresh(seed) => seed
  }
}

fn apply(edit game: Game, move: Move) {
  match move {
    :draw(roll) => game.draw(roll)
    :hang(side) => game.hang(side)
    :move_stop(island, to) => game.move_stop(island, to)
    :take_off => game.take_off()
    :fly_on => game.fly_on()
    :coax(elephant) => game.coax(elephant)
  }
}

fn after_move(take game: Game, move: Move) -> Game {
  claim terminates
  claim never panics

  var next = game
  apply(edit next, move)
  next
}

spec fn replayed(moves: [Move]) -> Game {
  last = moves.last() else return Game()
  after_move(replayed(moves[..moves.size - 1]), last)
}

pub fn Story.replay(self) -> Game {
  // The page is drawn from this, so a panic here would blank it on every visit.
  claim never panics
  claim identical(result, replayed(@moves))

  var game = Game()
  for move in @moves { game = after_move(game, move) }
  game
}

fn Story.game_after(self, move: Move) -> Game { after_move(@replay(), move) }

// A move that the rules refuse isn't recorded, so it can't use up a roll.
pub fn Story.play(edit self, move: Move) {
  // No earlier move is lost or changed, so a draw can't be put back.
  claim @moves == old @moves or @moves == old @moves + [move]
  claim @shuffle == old @shuffle and @earlier_best == old @earlier_best

  // Whether or not it's recorded, the game is now what that move makes it.
  claim identical(replayed(@moves), old @game_after(move))

  spec earlier = @moves
  if @game_after(move) != @replay() {
    @moves.push(move)
    prove @moves[..@moves.size - 1] == earlier
  }
}

pub fn Story.with_move(self, pending: Move?) -> Story {
  if pending is some(move) { Story { ..self, moves: @moves + [move] } } else { self }
}

pub fn Story.draws_made(self) -> Int { @moves.count(move => move is :draw(_)) }

pub fn Story.next_roll(self) -> u32 {
  var rolls = random.stream(@shuffle.seed(), @draws_made())
  u32.wrap(rolls.next())
}

// The roll counts through the bag in the herd's order, since the bag's own order depends on how its
// swimmers had hung. The move names a place in the bag's own order, as in every earlier save.
pub fn Story.next_draw(self) -> Move {
  claim never panics
  spec order = in_herd_order(@replay().bag)
  claim if @replay().can_draw() {
    order.size > 0 and @game_after(result).phase == :choosing(order[@next_roll() % order.size])
  }

  bag = @replay().bag
  if bag.is_empty() { return :draw(0) }  // The rules will refuse it.
  choices = in_herd_order(bag)
  prove choices.count_of(bag[0]) == 1
  at = bag.find(choices[@next_roll() % choices.size]) else panic("each choice is in the bag")
  :draw(u32(at))
}

fn in_herd_order(bag: [Elephant]) -> List<Elephant> {
  claim every one: Elephant {
    result.count_of(one) == if bag.has(one) { 1 } else { 0 }
  }

  Elephant.all.filter(elephant => bag.has(elephant))
}

// Two players of one shuffle, with as many draws made and the same elephants in the bag, draw the
// same elephant next.
pub proof fn friends_draw_alike(mine: Story, theirs: Story) {
  require mine.shuffle == theirs.shuffle and mine.draws_made() == theirs.draws_made()
  require every one: Elephant { mine.replay().bag.has(one) == theirs.replay().bag.has(one) }
  require mine.replay().can_draw() and theirs.replay().can_draw()
  claim mine.game_after(mine.next_draw()).phase == theirs.game_after(theirs.next_draw()).phase

  same_herd_order(mine.replay().bag, theirs.replay().bag)
}

// A coax never changes who is drawn next.
pub proof fn coax_keeps_next_draw(before: Story, after: Story, elephant: Elephant) {
  require after.shuffle == before.shuffle and after.moves == before.moves + [:coax(elephant)]
  require before.replay().can_draw()
  require after_move(before.replay(), :coax(elephant)) returns _  // Only memory could run out.
  claim after.game_after(after.next_draw()).phase == before.game_after(before.next_draw()).phase

  prove after.moves[..after.moves.size - 1] == before.moves
  prove identical(after.replay(), after_move(before.replay(), :coax(elephant)))

  friends_draw_alike(before, after)
}

proof fn same_herd_order(mine: [Elephant], theirs: [Elephant]) {
  require every one: Elephant { mine.has(one) == theirs.has(one) }
  claim in_herd_order(mine) == in_herd_order(theirs)

  filter_same(Elephant.all, elephant => mine.has(elephant), elephant => theirs.has(elephant))
}

// A day's bag takes the player's date at its first draw, and keeps it from then on.
fn Story.draw(edit self, today: Date) {
  spec is_undated = old (@shuffle is :daily(_) and @draws_made() == 0)
  claim @shuffle == if is_undated { :daily(today) } else { old @shuffle }

  // Even that first draw comes from the shuffle that the game keeps.
  claim @moves == old @moves
    or @moves == old @moves + [Story { ..old self, shuffle: @shuffle }.next_draw()]

  if @awaits_date() { @shuffle = :daily(today) }
  @play(@next_draw())
}

pub fn Story.awaits_date(self) -> Bool { @shuffle is :daily(_) and @draws_made() == 0 }

// Only a game that was played to its end can set a record.
pub fn Story.start_over(edit self, shuffle: Shuffle) {
  claim @shuffle == shuffle and @moves.is_empty()
  claim @earlier_best
    == old (if @replay().phase == :over {
      max(@earlier_best, @replay().coins())
    } else {
      @earlier_best
    })

  game = @replay()
  if game.phase == :over { @earlier_best = max(@earlier_best, game.coins()) }
  @shuffle = shuffle
  @moves = []
}

// A takeoff that would tip is held back, unless `accepted` is the very game she'd set out from.
fn Story.take_off(edit self, accepted: read Game?) -> Reply {
  game = @replay()
  if game.can_take_off() and game.would_swim() > 0 and accepted != game { return :held_back }
  @play(:take_off)
  :taken_up
}

// What the page may ask for. The page doesn't pick a draw's roll, or decide that she may take off.
pub type Request =
  | draw(today: Date)
  | hang(Side)
  | move_stop(island: Island, to: Int)
  | coax(Elephant)
  | take_off
  | take_off_anyway(accepted: Game)
  | fly_on
  | start_over(Shuffle)

pub type Reply =
  | taken_up     // It went to the rules, where a move that's out of turn changes nothing.
  | held_back    // She's ready to take off, but would tip.
  | out_of_date  // Another tab has moved the story on.

// `seen` is what the page was showing.
pub fn Story.answer(edit self, request: Request, seen: Story) -> Reply {
  // Nothing is done to a game that the player hasn't seen.
  claim if old self != seen { identical(self, old self) }
  claim (result == :out_of_date) == (old self != seen)

  // Nothing that the player does can lower their best score.
  claim @earlier_best >= old @earlier_best

  // Once there has been a draw, only a new game changes the bag.
  claim if old @draws_made() > 0 and request is not :start_over(_) { @shuffle == old @shuffle }

  // She never sets out on a flight that will tip, unless that very load and order were accepted.
  spec before = old @replay()
  spec is_safe = is_safe_route(before.load, before.route, before.limit())
  claim if replayed(@moves).is_away() and not before.is_away() {
    identical(replayed(@moves), after_move(before, :take_off))
      and (is_safe or request == :take_off_anyway(before))
  }

  // A plain takeoff goes at once if it's safe, and otherwise changes nothing at all.
  spec is_ready = old self == seen and before.can_take_off()
  claim if request == :take_off and not is_safe { identical(self, old self) }
  claim if is_ready and request == :take_off and is_safe { @moves == old @moves + [:take_off] }

  // It's held back, so that the box asks, just when she's ready to go and would tip.
  claim if request == :take_off { (result == :held_back) == (is_ready and not is_safe) }

  // Taking off anyway is the same move as any other takeoff.
  claim if is_ready and request == :take_off_anyway(before) { @moves == old @moves + [:take_off] }

  if self != seen { return :out_of_date }
  match request {
    :draw(today) => @draw(today)
    :hang(side) => @play(:hang(side))
    :move_stop(island, to) => @play(:move_stop(island, to))
    :coax(elephant) => @play(:coax(elephant))
    :take_off => return @take_off(none)
    :take_off_anyway(accepted) => return @take_off(accepted)
    :fly_on => @play(:fly_on)
    :start_over(shuffle) => @start_over(shuffle)
  }

  :taken_up
}
