// The game that's being played, which the browser keeps between visits.
import locale
import storage
import time { Date }
import widgets/toasts
import ./game { Game, Phase }
import ./herd { Island }
import ./holding
import ./sound
import ./story { Move, Request, Shuffle, Story }

var first_story = Story { shuffle: todays_shuffle() }
live saved = storage.slot("two-talons", @first_story)

pub live story = @saved.value
pub live saved_route = @story.replay().route

// This is the game as it's shown, so a held stop counts as being in its new place.
pub live game = @story.with_move(holding.pending_move).replay()

fn today() -> Date {
  locale.local_date(Clock.now()) else panic("the clock is out of range")
}

pub fn todays_shuffle() -> Shuffle { :daily(today()) }

pub fn fresh_shuffle() -> Shuffle { :fresh(Random.below(1 << 32)) }

pub fn start_over(shuffle: Shuffle) { _ = ask(:start_over(shuffle)) }

pub fn play(move: Move) { _ = ask(:play(move)) }

pub fn draw() { _ = ask(:draw(today())) }

// Returns false if another tab has changed the game.
pub fn move_stop(island: Island, to: Int) -> Bool { ask(:play(:move_stop(island, to))) }

// She stays on the ground if she would tip. Returns false if another tab has changed the game.
pub fn take_off() -> Bool {
  if @game.can_take_off() and not holding.put_down() { return false }
  ask(:play(:take_off))
}

pub fn take_off_anyway(accepted: Game) { _ = ask(:take_off_anyway(accepted)) }

// Saves a request of the player's, or tells them why it came to nothing.
fn ask(request: Request) -> Bool {
  sound.wake()
  if save(request) { return true }
  toasts.show("This game had moved on in another tab. Have a look, and try again.")
  false
}

// Every change to the game comes through here. Returns false if another tab had changed it first.
fn save(request: Request) -> Bool {
  seen = @story
  earlier = @game.phase
  was_current = @saved.change(it => it.answer(request, seen))
  if was_current and request is not :start_over(_) and @game.phase != earlier {
    sound.announce(@game.phase)
  }

  was_current
}

// How long each moment of a flight stays on the screen.
table duration(phase: Phase) -> Duration {
  :tipped => 3s
  _       => 1.5s
}

task fly {
  run while @game.is_away()
  restart on @story  // With another tab flying too, a move can end in the phase that it began in.

  await sleep(duration(@game.phase))
  _ = save(:play(:fly_on))
}
