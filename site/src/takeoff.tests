import test_tabs { css, open_tab, role, wait }
import ./herd { Elephant }
import ./holding { Grip, Opener, hold, open_dialog }
import ./playing {
  after_the_wave, answer, board, coax, eight_to_nothing, loaded, open_story, poor_order, question,
  stops_shown, take_off_anyway, text_of,
}
import ./saves { expect_saved, save_story, save_unheard }

with test_tabs

const no_order = "No order of stops stays balanced."

test "T asks before a flight that would tip, staying costs nothing, and it asks again" {
  tab = open_story(eight_to_nothing())
  for stays_by_key in [false, true] {
    tab.press("t")
    expect question(tab) == [
      "Takeoff warning",
      "2 would swim, and the flight would pay 0 of 16 coins.",
      "{no_order} Another elephant might fix it. 2 peanuts could fix it.",
    ]
    expect tab.name_of(role(:dialog)) == "Takeoff warning"
    expect tab.texts(css("dialog button")) == ["Stay", "Take off anyway"] and tab.is_focused("Stay")
    if stays_by_key { tab.press("escape") } else { answer(tab, "Stay") }
    wait(5s)
    expect question(tab) == []
    expect tab.texts(css(".tag")) == ["8 t", "0 t"]
    expect tab.texts(css(".pouch, .draws-left")) == ["3", "up to 8 more"]
    expect_saved(tab, eight_to_nothing())
  }
}

test "after staying and coaxing, she leaves at one press" {
  tab = open_story(eight_to_nothing())
  tab.press("t")
  answer(tab, "Stay")
  coax(tab, :mimi)
  tab.click("Take off")
  expect question(tab) == [] and text_of(tab, ".narration") == "Flying to Mango…"
  wait(4s)
  expect tab.texts(css(".purse, .pouch, .planner h2")) == ["16 coins", "4", "Flight 2 of 4"]
}

test "it asks after the wave too, and the flight gives what the box named" {
  set_time_limit(120s)
  tab = open_story(after_the_wave())
  expect stops_shown(tab) == ["Coral", "Fern", "Mango", "Luna"]
  tab.click("Take off")
  expect question(tab) == [
    "Takeoff warning",
    "5 would swim, and the flight would pay 80 of 300 coins.",
    "{no_order} 2 peanuts could fix it.",
  ]
  answer(tab, "Take off anyway")
  expect question(tab) == []
  wait(8s)
  expect text_of(tab, ".narration") == "Splash! 5 elephants swim back to the bag."
  wait(3s)
  expect tab.texts(css(".purse, .pouch, .bag-count, .planner h2"))
    == ["80 coins", "3", "27", "Flight 2 of 4"]
}

test "T, Tab and Enter send her off without a pause" {
  tab = open_story(after_the_wave())
  for key in ["t", "tab", "enter"] { tab.press(key) }
  expect question(tab) == [] and text_of(tab, ".narration") == "Flying to Coral…"
}

test "three balanced flights leave at one press, and a fourth that tips asks and ends the game" {
  set_time_limit(120s)
  var story = loaded([], [])
  tab = open_story(story)
  for elephant in [Elephant.lu, :lola, :leo] {
    board(edit story, [elephant], [])
    save_story(tab, story)
    tab.click("Take off")
    wait(4s)
    playing.fly(edit story)
    expect_saved(tab, story)
  }

  board(edit story, [:maximus, :colossa], [])
  save_story(tab, story)
  tab.click("Take off")
  expect question(tab) == [
    "Takeoff warning",
    "2 would swim, and the flight would pay 0 of 24 coins.",
    "{no_order} The next elephant won't be enough to fix it.",
  ]
  answer(tab, "Take off anyway")
  wait(5s)
  expect tab.texts(css(".takings dt, .takings dd")) == ["Fares", "5", "12 peanuts sold", "240"]
  expect text_of(tab, ".total") == "245 coins"
}

test "a poor order is asked about, but never called a takeoff warning" {
  tab = open_story(poor_order())
  tab.press("t")
  expect question(tab) == [
    "This order would tip her",
    "1 would swim, and the flight would pay 24 of 56 coins.",
    "A different order stays balanced. Drag the stops to find it.",
  ]
  expect not tab.has_text(css("body"), "Takeoff warning")
  expect tab.name_of(role(:dialog)) == "This order would tip her"
}

test "one yes doesn't cover the next flight, though it has the very same load" {
  tab = open_story(eight_to_nothing())
  take_off_anyway(tab)
  wait(5s)
  var story = eight_to_nothing()
  playing.fly(edit story)
  expect_saved(tab, story)
  board(edit story, [:maximus, :mimi], [])
  save_story(tab, story)
  expect question(tab) == []
  tab.press("t")
  expect tab.is_focused("Stay")
  expect_saved(tab, story)
}

test "a move in another tab closes the box for good" {
  first = open_story(eight_to_nothing())
  second = open_tab("/")
  first.press("t")
  expect first.is_visible("Stay") and question(second) == []
  coax(second, :mimi)
  wait(5s)
  expect question(first) == [] and first.texts(css(".tag")) == ["6 t", "2 t"]
  expect first.texts(css(".pouch, .draws-left")) == ["1", "up to 8 more"]
  save_story(first, eight_to_nothing())
  expect question(first) == [] and first.texts(css(".tag")) == ["8 t", "0 t"]
}

test "when two tabs are asking, one's yes flies her once and closes both boxes" {
  first = open_story(poor_order())
  second = open_tab("/")
  for tab in [first, second] { tab.press("t") }
  expect first.is_visible("Stay")
  answer(second, "Take off anyway")
  expect question(first) == [] and question(second) == []
  wait(15s)
  expect first.texts(css(".purse, .planner h2")) == ["24 coins", "Flight 2 of 4"]
}

test "a tab that's behind is only brought up to date, whether it's asking or being answered" {
  tab = open_story(eight_to_nothing())
  is_answering = each(false, true)
  if is_answering { tab.press("t") }
  newer = loaded([:maximus, :mimi, :colossa], [])
  save_unheard(tab, newer)
  if is_answering { answer(tab, "Take off anyway") } else { tab.click("Take off") }
  expect question(tab) == [] and tab.has_text(css("body"), "another tab")
  expect_saved(tab, newer)
}

test "a second T or a double click doesn't answer, Enter stays, and a reload closes the box" {
  story = loaded([:maximus], [])
  tab = open_story(story)
  for key in ["t", "t"] { tab.press(key) }
  expect tab.is_focused("Stay")
  tab.press("enter")
  expect question(tab) == []
  expect_saved(tab, story)
  tab.double_click("Take off")
  expect text_of(tab, "#losses") == "1 would swim, and the flight would pay 0 of 6 coins."
  expect tab.is_focused("Stay")
  tab.reload()
  expect question(tab) == [] and tab.texts(css(".hanging.left text")) == ["6"]
  expect_saved(tab, story)
}

test "no key makes a move behind the box, even after a click outside it" {
  tab = open_story(eight_to_nothing())
  if each(false, true) { tab.double_click("Take off") } else { tab.click("Take off") }
  for key in ["d", "left", "c", "t"] { tab.press(key) }
  expect tab.texts(css("dialog h2")) == ["Takeoff warning"]
  expect_saved(tab, eight_to_nothing())
}

test "the box is about a held stop where it's held, and the stop stays there whatever the answer" {
  set_time_limit(120s)
  (grip, opener) = each((Grip.keys, Opener.t_key), (:keys, :take_off), (:mouse, :t_key))
  tab = open_story(loaded([:magnus], [:cleo]))
  tab.set_frame_rate(10)
  hold(tab, grip, :mango, :down)
  wait(500ms)
  open_dialog(tab, grip, opener)
  if grip == :mouse {
    // The hand wanders back up the screen, and lets go over a button.
    tab.point_at(css("dialog h2"), 500.0, -200.0)
    wait(500ms)
    tab.point_at("Take off anyway", 5.0, 5.0)
    wait(500ms)
    expect text_of(tab, "#losses") == "1 would swim, and the flight would pay 3 of 16 coins."
    tab.pointer_up()
  }

  wait(500ms)
  expect text_of(tab, "#losses") == "1 would swim, and the flight would pay 3 of 16 coins."
  flies = each(false, true)
  if flies { answer(tab, "Take off anyway") } else { tab.press("escape") }
  wait(500ms)
  expect question(tab) == [] and stops_shown(tab) == ["Coral", "Mango"]
  wait(1.5s)
  expect text_of(tab, ".purse") == if flies { "3 coins" } else { "0 coins" }
}

test "after T at a stop's handle, staying leaves the keyboard at the stops" {
  tab = open_story(poor_order())
  tab.press_in("Move Coral", "t")
  for key in ["escape", "tab"] { tab.press(key) }
  expect tab.is_focused("Move Mango")
}

test "the rules mention the question" {
  tab = open_tab("/")
  tab.click("How to play")
  for phrase in ["She asks before a flight that would tip.", "Stay", "Take off anyway"] {
    expect tab.has_text(css(".rules"), phrase)
  }
}
