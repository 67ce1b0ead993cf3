// A game is saved as its moves. Replaying them goes through the rules, so even a save that was
// edited by hand gives a game that keeps them.
import json { Json }
import random
import time { Date }
import ./game { Game }
import ./herd { Elephant, Island }
import ./load { Side }

// Everyone who plays a day's bag gets the same shuffle.
pub type Shuffle = daily(Date) | fresh(seed: Int)
pub Shuffle is Json

pub type Move =
  | draw(roll: u32)
  | hang(Side)
  | move_stop(island: Island, to: Int)
  | take_off
  | fly_on

pub Move is Json

pub data Story { shuffle: Shuffle, moves: List<Move> = [], earlier_best: Int = 0 }
pub Story is Json

fn Shuffle.seed(self) -> Int {
  match self {
    :daily(date) => Int(date.year) * 10_000 + Int(date.month) * 100 + Int(date.day)
    :fresh(seed) => seed
  }
}

fn apply(edit game: Game, move: Move) {
  match move {
    :draw(roll) => game.draw(roll)
    :hang(side) => game.hang(side)
    :move_stop(island, to) => game.move_stop(island, to)
    :take_off => game.take_off()
    :fly_on => game.fly_on()
  }
}

pub fn Story.replay(self) -> Game {
  // The page is drawn from this, so a panic here would blank it on every visit.
  claim never panics

  var game = Game()
  for move in @moves { apply(edit game, move) }
  game
}

fn Story.game_after(self, move: Move) -> Game {
  var game = @replay()
  apply(edit game, move)
  game
}

// A move that the rules refuse isn't recorded, so it can't use up a roll.
pub fn Story.play(edit self, move: Move) {
  // No earlier move is lost or changed, so a draw can't be put back.
  claim @moves == old @moves or @moves == old @moves + [move]
  claim @shuffle == old @shuffle and @earlier_best == old @earlier_best

  if @game_after(move) != @replay() { @moves.push(move) }
}

pub fn Story.with_move(self, pending: Move?) -> Story {
  if pending is some(move) { Story { ..self, moves: @moves + [move] } } else { self }
}

pub fn Story.draws_made(self) -> Int { @moves.count(move => move is :draw(_)) }

pub fn Story.next_draw(self) -> Move {
  var rolls = random.stream(@shuffle.seed(), @draws_made())
  :draw(u32.wrap(rolls.next()))
}

// Two players of one shuffle, with as many draws made and the same elephants in the bag, draw the
// same elephant next.
pub proof fn friends_draw_alike(mine: Story, theirs: Story) {
  require mine.shuffle == theirs.shuffle and mine.draws_made() == theirs.draws_made()
  require every one: Elephant { mine.replay().bag.has(one) == theirs.replay().bag.has(one) }
  require mine.replay().can_draw() and theirs.replay().can_draw()
  claim mine.game_after(mine.next_draw()).phase == theirs.game_after(theirs.next_draw()).phase
}

// Only a game that was played to its end can set a record.
pub fn Story.start_over(edit self, shuffle: Shuffle) {
  claim @shuffle == shuffle and @moves.is_empty()
  claim @earlier_best
    == old (if @replay().phase == :over {
      max(@earlier_best, @replay().earned())
    } else {
      @earlier_best
    })

  game = @replay()
  if game.phase == :over { @earlier_best = max(@earlier_best, game.coins()) }
  @shuffle = shuffle
  @moves = []
}

pub type Request = play(Move) | start_over(Shuffle)

// `seen` is what the page was showing, and another tab may have moved the story on since then.
// Returns whether the request was taken up.
pub fn Story.answer(edit self, request: Request, seen: Story) -> Bool {
  // Nothing is done to a game that the player hasn't seen.
  claim if old self != seen { identical(self, old self) }
  claim result == (old self == seen)

  // Nothing that the player does can lower their best score.
  claim @earlier_best >= old @earlier_best

  if self != seen { return false }
  match request {
    :play(move) => @play(move)
    :start_over(shuffle) => @start_over(shuffle)
  }

  true
}
