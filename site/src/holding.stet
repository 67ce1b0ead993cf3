// The list of stops, and the stop that's in the player's hand. A held stop counts where it's held,
// but isn't saved until it's put down.
//
// The list itself puts a stop down at a drop, and puts it back at Escape. Besides that:
// - A click or tap outside the list, or Tab, puts it down. The listeners are in this file.
// - So do C and T, which make no click. `coaxing.open` and `takeoff.press` call `put_down`.
// - A takeoff or a new game in another tab takes it out of the player's hand, and it isn't saved.
import browser
import extra/sortable
import ./herd { Island }
import ./session
import ./story { Move }

var held: sortable.Move<Island>? = none

// A press on a stop may yet become a drag.
var is_pressed = false

// The list is drawn afresh whenever this changes, which is the only way to make it let go.
var times_reset = 0

// The move that the held stop would make, if it were put down where it is now.
pub live pending_move = @held.map(stop_move)

fn stop_move(move: sortable.Move<Island>) -> Move { :move_stop(move.id, move.to.index) }

// Frees the keys and the pointer from the list. If the focus was on a stop, it goes to the top of
// the list.
pub fn reset_list() { @times_reset += 1 }

// Saves the order that's on the screen. Returns false if another tab has changed the game, and then
// no other move may go ahead.
pub fn put_down() -> Bool {
  if @is_pressed or @held is not none { reset_list() }
  move = @held.take() else return true
  session.move_stop(move.id, move.to.index) != :out_of_date
}

pub view Stops(row: view(Island)) {
  // The tabindex keeps the focus here when the list is drawn afresh.
  <div id="stops" tabindex="-1"><SortableStops key={@times_reset} row={row}/></div>
}

view SortableStops(row: view(Island)) {
  live list = sortable.board(
    [session.saved_route],
    island => island,
    island => island.title,
    on.move: _ = session.move_stop(value.id, value.to.index),
  )

  task follow_list {
    restart on @list.planned, @list.is_pressed

    @held = @list.planned
    @is_pressed = @list.is_pressed
  }

  <sortable.Column board={@list} index={0} label="Stops" inert={session.game.is_away()} row={row}/>
}

task let_go_in_the_air {
  run while session.game.is_away()

  reset_list()
}

// The list would put a held stop back at a click elsewhere, or at Tab. These listeners are added
// before its own, and capture on the window as those do, so they get to put the stop down first.
task put_down_on_leaving {
  window.on_click(click => put_down_for_click(click), capture: true)
  window.on_keydown(press => if press.key == "Tab" { put_down_for_tab() }, capture: true)
}

fn put_down_for_click(click: browser.Event) {
  target = click.target?.as<browser.Element>() else return
  if target.closest("#stops") is not none { return }

  // If that only brings this tab up to date, the click mustn't play on in a game that's unseen.
  is_in_game = target.closest("main") is not none
  if not put_down() and is_in_game { click.stop_propagation() }
}

// The list is drawn afresh, so the stop's handle needs the focus again for Tab to go on from there.
fn put_down_for_tab() {
  at = @held?.to.index else return
  _ = put_down()
  Window.focus_match("#stops button", at)
}
