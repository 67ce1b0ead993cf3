// The game that's being played, which the browser keeps between visits.
import locale
import storage
import time { Date }
import widgets/toasts
import ./game { Game, Phase }
import ./herd { Elephant, Island }
import ./holding
import ./load { Side }
import ./sound
import ./story { Reply, Request, Shuffle, Story }

var first_story = Story { shuffle: todays_shuffle() }
live saved = storage.slot("two-talons", @first_story)

pub live story = @saved.value
pub live saved_route = @story.replay().route

// This is the game as it's shown, so a held stop counts as being in its new place.
pub live game = @story.with_move(holding.pending_move).replay()

fn today() -> Date {
  locale.local_date(Clock.now()) else panic("the clock is out of range")
}

pub fn todays_shuffle() -> Shuffle { :daily(today()) }

pub fn fresh_shuffle() -> Shuffle { :fresh(Random.below(1 << 32)) }

pub fn start_over(shuffle: Shuffle) { _ = ask(:start_over(shuffle)) }

pub fn draw() { _ = ask(:draw(today())) }

pub fn hang(side: Side) { _ = ask(:hang(side)) }

pub fn move_stop(island: Island, to: Int) -> Reply { ask(:move_stop(island, to)) }

pub fn coax(elephant: Elephant) { _ = ask(:coax(elephant)) }

pub fn take_off() -> Reply { ask(:take_off) }

pub fn take_off_anyway(accepted: Game) { _ = ask(:take_off_anyway(accepted)) }

// Saves a request of the player's, or tells them that another tab got there first.
fn ask(request: Request) -> Reply {
  sound.wake()
  reply = save(request)
  if reply == :out_of_date {
    toasts.show("This game had moved on in another tab. Have a look, and try again.")
  }

  reply
}

// Every change to the game comes through here.
fn save(request: Request) -> Reply {
  seen = @story
  earlier = @game.phase
  reply = @saved.change(it => it.answer(request, seen))
  if reply == :taken_up and request is not :start_over(_) and @game.phase != earlier {
    sound.announce(@game.phase)
  }

  reply
}

// How long each moment of a flight stays on the screen.
table duration(phase: Phase) -> Duration {
  :tipped => 3s
  _       => 1.5s
}

task fly {
  run while @game.is_away()
  restart on @story  // With another tab flying too, a move can end in the phase that it began in.

  await sleep(duration(@game.phase))
  _ = save(:fly_on)
}
