// Taking off, and asking first if the flight would end in the sea.
import browser
import widgets/dialog { AlertDialog }
import ./game { Game }
import ./holding
import ./session
import ./story { Story }
import ./words

// A button may open under a finger, so a tap or click that begins sooner than this is ignored.
const settling_ms = 750.0

var asked_on: Story? = none
pub live is_asking = @asked_on == session.story

pub fn press() {
  // If she's still ready to go, the rules have held her back.
  if not (session.take_off() and session.game.can_take_off()) { return }

  // Whether or not a stop was held, staying then leaves the keyboard at the top of the list.
  holding.reset_list()
  @asked_on = session.story
}

fn close() { @asked_on = none }

// Any move ends the question for good, so an answer is always about the flight that was asked of.
task close_after_move {
  run while @asked_on is not none and not @is_asking

  close()
}

// A click outside doesn't close an AlertDialog, so the second half of a double click can't.
pub view TakeoffDialog(game: Game) {
  // "Takeoff warning" always means that no order works, so a poor order has its own heading.
  live is_warning = game.needs_warning()

  var opened_at = window.performance.now()

  // The pointers that have gone down since the box settled, and whether the last to lift was one.
  var settled_pointers = Set<Int>()
  var was_press_settled = false

  // A key's click has a count of 0.
  fn is_answer(click: PointerEvent) -> Bool { click.click_count == 0 or @was_press_settled }

  <AlertDialog
    aria-labelledby="takeoff-heading"
    aria-describedby="losses advice"
    on.close={close()}
    on.pointerdown={
      if event.time_stamp >= @opened_at + settling_ms { @settled_pointers.add(event.id) }
    }
    on.pointerup={@was_press_settled = @settled_pointers.has(event.id)}
    // An ignored press leaves the focus on Stay.
    on.mousedown={if @settled_pointers.is_empty() { event.prevent_default() }}
  >
    <h2 id="takeoff-heading">
      if @is_warning { "Takeoff warning" } else { "This order would tip her" }
    </h2>
    <p id="losses" class="alert danger">{words.losses(game)}</p>
    <p id="advice">
      if @is_warning {
        "No order of stops stays balanced. {words.remedy(game)}"
      } else {
        {words.better_order}
      }
    </p>
    <footer class="row">
      <button class="primary" autofocus on.click={if is_answer(event) { close() }}>
        "Stay"
      </button>
      <button on.click={if is_answer(event) { session.take_off_anyway(game) }}>
        "Take off anyway"
      </button>
    </footer>
  </AlertDialog>
}
