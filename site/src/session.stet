// The game that's being played on this page.
import ./game { Game, Phase }
import ./load { Side }

pub var game = Game()

pub fn draw() { @game.draw(u32(Random.below(1 << 32))) }

pub fn hang(side: Side) { @game.hang(side) }

pub fn take_off() { @game.take_off() }

// How long each moment of a flight stays on the screen.
table duration(phase: Phase) -> Duration {
  :tipped => 3s
  _       => 1.5s
}

task fly {
  run while @game.is_away()
  restart on @game.phase

  await sleep(duration(@game.phase))
  @game.fly_on()
}
