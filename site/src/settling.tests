// The presses that come too soon to answer the takeoff box.
import test_tabs { BoundingBox, BrowserTab, css, wait }
import ./playing {
  after_the_wave, eight_to_nothing, is_inside, open_on_phone, open_story, question,
}
import ./saves { expect_saved, save_story }

with test_tabs

// Opens the box by T, so that no earlier press makes a double one of the next. Then it presses
// one button, and says whether that answered.
fn is_answered(
  tab: BrowserTab,
  button: Str,
  is_touch: Bool,
  begins: Duration,
  lasts: Duration,
) -> Bool {
  save_story(tab, eight_to_nothing())
  tab.press("t")
  wait(begins)
  if is_touch {
    tab.finger_down(button, 20.0, 20.0)
  } else {
    tab.point_at(button, 20.0, 20.0)
    tab.pointer_down()
  }

  wait(lasts)
  if is_touch { tab.finger_up() } else { tab.pointer_up() }
  if question(tab) == [] { return true }

  // An ignored press doesn't even move the focus, so Enter still stays.
  tab.press("enter")
  expect_saved(tab, eight_to_nothing())
  false
}

test "a tap or click answers exactly when it begins 0.75 seconds or more after the box opens" {
  set_time_limit(240s)
  (button, is_touch) = (each("Stay", "Take off anyway"), each(false, true))
  tab = open_story(eight_to_nothing())
  tab.set_reduced_motion(true)
  tab.set_frame_rate(4)

  // The box opens afresh for each, and some presses end well after the limit.
  for begins in [0ms, 2s, 450ms, 751ms, 749ms] {
    for lasts in [0ms, 1s] {
      expect is_answered(tab, button, is_touch, begins, lasts) == (begins >= 750ms)
    }
  }
}

test "a press that began too soon isn't made good by a later one that's still down" {
  tab = open_story(eight_to_nothing())
  tab.press("t")
  tab.point_at("Take off anyway", 20.0, 20.0)
  tab.pointer_down()
  wait(1s)
  tab.finger_down("Take off anyway", 60.0, 20.0)
  tab.pointer_up()
  tab.cancel_touch()
  expect tab.is_visible("Stay")
  expect_saved(tab, eight_to_nothing())
}

test "the keys answer at once, even after a click that was ignored" {
  (button, key) = (each("Stay", "Take off anyway"), each("enter", "space"))
  tab = open_story(eight_to_nothing())
  tab.press("t")
  tab.click(button)
  tab.press_in(button, key)
  expect question(tab) == [] and tab.is_disabled("Draw") == (button != "Stay")
}

// Touches the target at this point of the screen.
fn tap_at(tab: BrowserTab, target: Str, x: F64, y: F64) {
  box = tab.bounding_box(target)
  tab.finger_down(target, x - box.x, y - box.y)
  tab.finger_up()
}

// Scrolls until Take off lies where this button of the box will open, and returns a point on both.
fn scroll_take_off_under(tab: BrowserTab, answer: Str) -> (F64, F64) {
  tab.press("t")
  button = tab.bounding_box(answer)
  tab.press("escape")
  for _ in 0..3 {  // At first Take off sticks to the foot of the screen.
    tab.scroll_by("Take off", 0.0, tab.bounding_box("Take off").y - button.y)
    wait(1s)
  }

  (button.x + 20.0, button.y + 20.0)
}

test "a slow or loose double tap on Take off leaves her on the ground, until a later tap" {
  set_time_limit(120s)
  (pause, slip) = each((450ms, 0.0), (150ms, 30.0))
  tab = open_on_phone(after_the_wave(), 375, 667)
  tab.set_reduced_motion(true)
  (x, y) = scroll_take_off_under(tab, "Take off anyway")
  tap_at(tab, "Take off", x, y)
  wait(pause)
  tap_at(tab, "Take off anyway", x + slip, y)
  expect tab.is_visible("Stay")
  expect_saved(tab, after_the_wave())
  wait(1s)
  tab.tap("Take off anyway")
  wait(11s)
  expect tab.texts(css(".purse, .planner h2")) == ["80 coins", "Flight 2 of 4"]
}

test "a double tap or click doesn't answer, though the box opens with a button under it" {
  set_time_limit(120s)
  (answer, slip) = (each("Stay", "Take off anyway"), each(none, some(0.0), some(15.0)))
  story = eight_to_nothing()
  tab = open_on_phone(story, 375, 667)
  tab.set_reduced_motion(true)
  (x, y) = scroll_take_off_under(tab, answer)
  if slip is some(pixels) {
    tap_at(tab, "Take off", x, y)
    wait(200ms)
    tap_at(tab, answer, x + pixels, y)
  } else {
    take_off = tab.bounding_box("Take off")
    tab.point_at("Take off", x - take_off.x, y - take_off.y)
    tab.double_click("Take off")
  }

  wait(1s)
  expect tab.is_visible("Stay")
  expect_saved(tab, story)
  tap_at(tab, answer, x, y)
  expect not tab.is_visible("Stay")
}

test "a double tap on Stay doesn't draw, though Draw is under it" {
  story = eight_to_nothing()
  tab = open_on_phone(story, 375, 667)
  tab.set_reduced_motion(true)
  tab.press("t")
  stay = tab.bounding_box("Stay")
  wait(1s)
  (x, y) = (stay.x + 35.0, stay.y + stay.height - 5.0)
  tap_at(tab, "Stay", x, y)
  expect is_inside(BoundingBox { x, y, width: 0.0, height: 0.0 }, tab.bounding_box("Draw"))
  tap_at(tab, "Draw", x, y)
  expect not tab.is_visible("Stay")
  expect_saved(tab, story)
}
