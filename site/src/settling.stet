// A dialog's button may open under a finger, so a tap or click that begins too soon doesn't count.
import browser
import widgets/dialog { AlertDialog }

const settling_ms = 750.0

// It starts timing when the view that has it appears.
pub helper settling_time() {
  var opened_at = window.performance.now()

  // The pointers that have gone down since it settled, and whether the last to lift was one.
  var settled_pointers = Set<Int>()
  var was_press_settled = false

  pub live has_settled_press = not @settled_pointers.is_empty()

  pub fn press(pointer: PointerEvent) {
    if pointer.time_stamp >= @opened_at + settling_ms { @settled_pointers.add(pointer.id) }
  }

  pub fn lift(pointer: PointerEvent) { @was_press_settled = @settled_pointers.has(pointer.id) }

  // A key's click has a count of 0, and works at once.
  pub fn allows(click: PointerEvent) -> Bool { click.click_count == 0 or @was_press_settled }
}

// This tells `settling` of each press, and its buttons have to ask `settling.allows` of each click.
// A click outside doesn't close an AlertDialog, so the second half of a double click can't.
pub view SettlingDialog(settling: settling_time, on.close, children: view(), ...dialog) {
  <AlertDialog
    on.close={on.close()}
    on.pointerdown={settling.press(event)}
    on.pointerup={settling.lift(event)}
    // An ignored press leaves the focus where it was.
    on.mousedown={if not settling.has_settled_press { event.prevent_default() }}
    ...
  >
    children()
  </AlertDialog>
}
