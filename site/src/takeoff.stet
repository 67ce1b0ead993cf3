// Taking off, and asking first if the flight would end in the sea.
import ./dialogs { until_next_move }
import ./game { Game }
import ./holding
import ./session
import ./settling { SettlingDialog, settling_time }
import ./words

live showing = until_next_move()
pub live is_open = @showing.is_open

// She flies the order that's on the screen, at once if it's balanced. Otherwise the box asks.
pub fn press() {
  if session.game.can_take_off() and not holding.put_down() { return }
  if session.take_off() != :held_back { return }

  // Whether or not a stop was held, staying then leaves the keyboard at the top of the list.
  holding.reset_list()
  @showing.open()
}

pub view TakeoffDialog(game: Game) {
  // "Takeoff warning" always means that no order works, so a poor order has its own heading.
  live is_warning = game.needs_warning()
  live settling = settling_time()

  <SettlingDialog
    settling={@settling}
    aria-labelledby="takeoff-heading"
    aria-describedby="losses advice"
    on.close={@showing.close()}
  >
    <h2 id="takeoff-heading">
      if @is_warning { "Takeoff warning" } else { "This order would tip her" }
    </h2>
    <p id="losses" class="alert danger">{words.losses(game)}</p>
    <p id="advice">
      if @is_warning {
        "No order of stops stays balanced. {words.remedy(game)}"
      } else {
        {words.better_order}
      }
    </p>
    <footer class="row">
      <button class="primary" autofocus on.click={if @settling.allows(event) { @showing.close() }}>
        "Stay"
      </button>
      <button on.click={if @settling.allows(event) { session.take_off_anyway(game) }}>
        "Take off anyway"
      </button>
    </footer>
  </SettlingDialog>
}
