// The buttons that load the bird.
import icons { Icon }
import ./flight { draws_before_wave }
import ./load { Side }
import ./session
import ./words

pub view Controls() {
  live draws_left = min(draws_before_wave - session.game.load.count(), session.game.bag.size)

  <section class="controls" aria-label="Loading">
    <p class="narration" role="status">{words.narration(session.game)}</p>
    <TalonButton side={:left}/>
    // These use aria-disabled, since a button that's really disabled would lose the focus each
    // turn.
    <button
      class="primary"
      aria-label="Draw"
      aria-disabled={not session.game.can_draw()}
      on.click={session.draw()}
    >
      <strong>"Draw"</strong>
      if session.game.phase == :loading { <small class="draws-left">"{@draws_left} left"</small> }
    </button>
    <TalonButton side={:right}/>
  </section>
}

view TalonButton(side: Side) {
  live label = if side == :left { "Left talon" } else { "Right talon" }
  live weight = session.game.load.weight(side)

  <button
    class="talon-button"
    aria-label={@label}
    aria-describedby="weight-{side.name}"
    aria-disabled={session.game.phase is not :choosing(_)}
    on.click={session.play(:hang(side))}
  >
    <strong>
      if side == :left { <Icon name={icons.arrow_left}/> }
      {@label}
      if side == :right { <Icon name={icons.arrow_right}/> }
    </strong>
    <small id="weight-{side.name}">
      "{@weight} t"
      if session.game.phase is :choosing(drawn) { " + {drawn.weight} = {@weight + drawn.weight} t" }
    </small>
  </button>
}
