// The game that's being played, which the browser keeps between visits.
import locale
import storage
import ./game { Phase }
import ./sound
import ./story { Move, Shuffle, Story }

var first_story = Story { shuffle: todays_shuffle() }
live saved = storage.slot("two-talons", @first_story)

pub live story = @saved.value
pub live game = @story.replay()

pub fn todays_shuffle() -> Shuffle {
  :daily(locale.local_date(Clock.now()) else panic("the clock is out of range"))
}

pub fn fresh_shuffle() -> Shuffle { :fresh(Random.below(1 << 32)) }

pub fn start_over(shuffle: Shuffle) { @saved.change(it => it.start_over(shuffle)) }

pub fn play(move: Move) {
  sound.wake()
  record(move)
}

fn record(move: Move) {
  earlier = @game.phase
  @saved.change(it => it.play(move))
  if @game.phase != earlier { sound.announce(@game.phase) }
}

pub fn draw() { play(@story.next_draw()) }

// How long each moment of a flight stays on the screen.
table duration(phase: Phase) -> Duration {
  :tipped => 3s
  _       => 1.5s
}

task fly {
  run while @game.is_away()
  restart on @game.phase

  await sleep(duration(@game.phase))
  record(:fly_on)
}
