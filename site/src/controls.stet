// The buttons that load the bird.
import icons { Icon }
import ./art/peanut { Peanut }
import ./coaxing
import ./flight { draws_before_wave }
import ./load { Side }
import ./session
import ./words

pub view Controls() {
  <section class="controls" aria-label="Loading">
    <div class="prompt">
      <p class="narration" role="status">{words.narration(session.game)}</p>
      if session.game.phase != :over { <CoaxButton/> }
    </div>
    if session.game.phase != :over {
      <TalonButton side={:left}/>
      <DrawButton/>
      <TalonButton side={:right}/>
    }
  </section>
}

// The buttons use aria-disabled, since one that's really disabled would lose the focus each turn.
view DrawButton() {
  live draws_left = min(draws_before_wave - session.game.load.count(), session.game.bag.size)

  <button
    class="primary"
    aria-label="Draw"
    aria-disabled={not session.game.can_draw()}
    on.click={session.draw()}
  >
    <strong>"Draw"</strong>
    if session.game.can_draw() { <small class="draws-left">"up to {@draws_left} more"</small> }
  </button>
}

view CoaxButton() {
  <button
    class="coax"
    aria-haspopup="dialog"
    aria-disabled={not session.game.can_take_off()}
    on.click={coaxing.open(none)}
  >
    <strong><Peanut/>"Coax"</strong>
  </button>
}

view TalonButton(side: Side) {
  live label = if side == :left { "Left talon" } else { "Right talon" }
  live weight = session.game.load.weight(side)

  <button
    class="talon-button"
    aria-label={@label}
    aria-describedby="weight-{side.name}"
    aria-disabled={session.game.phase is not :choosing(_)}
    on.click={session.hang(side)}
  >
    <strong>
      if side == :left { <Icon name={icons.arrow_left}/> }
      {@label}
      if side == :right { <Icon name={icons.arrow_right}/> }
    </strong>
    <small id="weight-{side.name}">
      "{@weight} t"
      if session.game.phase is :choosing(drawn) { " + {drawn.weight} = {@weight + drawn.weight} t" }
    </small>
  </button>
}
