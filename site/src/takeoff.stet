// The Take off button, and the box that asks first if the flight would end in the sea.
import icons { Icon }
import ./dialogs { until_next_move }
import ./game { Game }
import ./holding
import ./plan { Plan }
import ./session
import ./settling { SettlingDialog, settling_time }
import ./words

live showing = until_next_move()
pub live is_open = @showing.is_open

// She flies the order that's on the screen, at once if it's balanced. Otherwise the box asks.
pub fn press() {
  if session.game.can_take_off() and not holding.put_down() { return }
  if session.take_off() != :held_back { return }

  // Whether or not a stop was held, staying then leaves the keyboard at the top of the list.
  holding.reset_list()
  @showing.open()
}

pub view TakeOff(game: Game, plan: Plan) {
  live would_tip = plan.swimmers > 0

  <button
    class="take-off"
    class.ready={game.can_take_off() and not @would_tip}
    aria-label="Take off"
    aria-describedby="quote shortfall gathering"
    aria-disabled={not game.can_take_off()}
    on.click={press()}
  >
    <Icon name={icons.feather}/>
    <strong>"Take off"</strong>
    <span id="quote">
      if game.is_boarding() and plan.full_fares > 0 {
        in_full = words.coins(plan.full_fares)
        if @would_tip { "for {plan.fares} of {in_full}" } else { "for {in_full}" }
      }
    </span>
    <small id="shortfall">
      if game.is_boarding() and @would_tip { {words.shortfall(plan.delivered, game.load)} }
    </small>
    <small id="gathering">
      if game.would_gather() > 0 { "and gather {words.peanuts(game.would_gather())}" }
    </small>
  </button>
}

pub view TakeoffDialog(game: Game) {
  live plan = Plan(game)
  live settling = settling_time()

  <SettlingDialog
    settling={@settling}
    aria-labelledby="takeoff-heading"
    aria-describedby="losses advice"
    on.close={@showing.close()}
  >
    // The warning always means that no order works, so a poor order has its own heading.
    (heading, advice) = if @plan.verdict == :warning {
      (words.warning_title, words.capitalized(words.warning(game)))
    } else {
      (words.poor_order_title, words.better_order)
    }

    <h2 id="takeoff-heading">{heading}</h2>
    <p id="losses" class="alert danger">{words.losses(@plan)}</p>
    <p id="advice">{advice}</p>
    <footer class="row">
      <button class="primary" autofocus on.click={if @settling.allows(event) { @showing.close() }}>
        "Stay"
      </button>
      <button on.click={if @settling.allows(event) { session.take_off_anyway(game) }}>
        "Take off anyway"
      </button>
    </footer>
  </SettlingDialog>
}
