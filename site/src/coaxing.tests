import test_tabs { BrowserTab, css, open_tab, role, wait }
import time { Date }
import ./holding { Grip, Opener, fern_second, hold, open_dialog }
import ./playing {
  after_flights, after_the_wave, board, coax, eight_to_nothing, four_stops, loaded, open_story,
  pick, stops_shown, take_off_anyway, text_of, warning,
}
import ./saves { expect_saved, save_story, save_unheard }
import ./story { Story }

with test_tabs

fn expect_shown(tab: BrowserTab, left: Int, right: Int, pouch: Int) {
  expect tab.count(role(:dialog)) == 0
  expect tab.texts(css(".tag")) == ["{left} t", "{right} t"] and text_of(tab, ".pouch") == "{pouch}"
}

test "a coax that's too dear is refused, and the page says by how much" {
  tab = open_story(eight_to_nothing())
  pick(tab, :maximus)
  expect text_of(tab, ".price") == "Maximus wants 6 peanuts. You're 3 peanuts short."
  expect tab.is_disabled("Pay and coax")
  tab.press("enter")
  tab.click("Cancel")
  expect_saved(tab, eight_to_nothing())
}

test "the price and the weights show before paying, and backing out changes nothing" {
  tab = open_story(eight_to_nothing())
  pick(tab, :mimi)
  expect tab.texts(css(".offer p")) == ["Mimi wants 2 peanuts.", "Afterwards: 6 t left, 2 t right"]
  if each(false, true) { tab.press("escape") } else { tab.click("Cancel") }
  expect_shown(tab, 8, 0, 3)
  expect_saved(tab, eight_to_nothing())
}

test "the dialog forgets a pick that was canceled, and with nobody picked Enter spends nothing" {
  tab = open_story(eight_to_nothing())
  pick(tab, :mimi)
  for label in ["Cancel", "Coax"] { tab.click(label) }
  expect tab.count(css("input:checked")) == 0 and tab.is_disabled("Pay and coax")
  expect tab.texts(css("fieldset:last-child :is(legend, small)")) == ["On the right", "Nobody"]
  tab.press("enter")
  expect tab.count(role(:dialog)) == 1
  expect_saved(tab, eight_to_nothing())
}

test "the bird, the gauges, the verdict and the quote follow a coax, and the flight pays it" {
  tab = open_story(eight_to_nothing())
  coax(tab, :mimi)
  expect_shown(tab, 6, 2, 1)
  expect tab.texts(css(".hanging.right text")) == ["2"] and tab.count(css(".bird.calm")) == 1
  expect tab.texts(css(".tonnes")) == ["6", "2", "0", "0"]
  expect text_of(tab, ".verdict") == "Balanced all the way."
  pick(tab, :mimi)
  expect text_of(tab, ".price") == "Mimi wants 2 peanuts. You're 1 peanut short."
  expect tab.is_disabled("Pay and coax")
  tab.click("Cancel")
  expect tab.texts(css("#quote, #gathering")) == ["for 16 coins", "and gather 3 peanuts"]
  tab.click("Take off")
  wait(4s)
  expect tab.texts(css(".purse, .pouch, .planner h2")) == ["16 coins", "4", "Flight 2 of 4"]
}

test "a tap on an elephant only picks it, and it takes another to pay" {
  tab = open_story(eight_to_nothing())
  tab.resize(375, 667)
  tab.tap(css(".actor text", text: "2"))
  expect text_of(tab, ".price") == "Mimi wants 2 peanuts."
    and tab.is_focused("Mimi, 2 t, for Mango")
  expect_saved(tab, eight_to_nothing())
  tab.tap("Pay and coax")
  expect_shown(tab, 6, 2, 1)
}

test "a double click doesn't pay, though the dialog opens with its button under the pointer" {
  tab = open_story(loaded([], [:mo, :cub, :fig, :lu, :mimi, :mabel]))
  tab.resize(1920, 1080)
  pick(tab, :mabel)
  button = tab.bounding_box("Pay and coax")
  tab.press("escape")
  mabel = css(".actor", text: "3")
  box = tab.bounding_box(mabel)
  tab.point_at(mabel, button.x + 10.0 - box.x, button.y + 10.0 - box.y)
  tab.double_click(mabel)
  expect text_of(tab, ".price") == "Mabel wants 3 peanuts." and text_of(tab, ".pouch") == "3"
}

test "a double click that pays doesn't also press what was under the dialog" {
  tab = open_story(loaded(Elephant.all[..10], []))
  tab.resize(375, 667)
  pick(tab, :mo)
  overlap = tab.bounding_box(css(".take-off")).y + 3.0 - tab.bounding_box("Pay and coax").y
  tab.point_at("Pay and coax", 50.0, overlap)
  tab.double_click("Pay and coax")
  expect_shown(tab, 28, 1, 2)
  expect not tab.is_disabled("Take off")
}

test "the keyboard alone can coax, from either talon" {
  tab = open_story(loaded([:maximus, :mimi], [:lu]))
  for key in ["c", "enter", "space", "down", "enter"] { tab.press(key) }
  expect_shown(tab, 6, 3, 1)
  tab.press_in("Coax", "enter")
  for key in ["down", "tab", "tab", "space"] { tab.press(key) }
  expect_shown(tab, 7, 2, 0)
  expect tab.is_focused("Coax")
}

fn expect_no_coaxing(tab: BrowserTab) {
  expect tab.is_disabled("Coax")
  tab.press("c")
  tab.click(css(".hanging .luna text"))
  expect tab.count(role(:dialog)) == 0 and text_of(tab, ".pouch") == "1"
}

test "a coax outlasts a reload and isn't a draw, and there's none out of turn" {
  var story = Story { shuffle: :daily(Date.parse("2027-01-08") else panic("that isn't a date")) }

  for _ in 0..3 { story.moves += [story.next_draw(), :hang(:left)] }
  tab = open_story(story)
  tab.set_reduced_motion(true)
  coax(tab, :coco)
  tab.reload()
  expect_shown(tab, 5, 2, 1)
  expect text_of(tab, ".draws-left") == "up to 7 more"
  tab.click("Draw")
  expect text_of(tab, ".narration").starts_with("Maximus, ")
  expect_no_coaxing(tab)
  tab.click("Right talon")
  take_off_anyway(tab)
  expect_no_coaxing(tab)
}

test "a tab that missed a coax is only brought up to date, and a new game has 3 peanuts" {
  // The pouch could pay for Mo to go back again.
  (elephant, pouch) = each((Elephant.mimi, 1), (:mo, 2))
  var story = loaded([:maximus, elephant], [])
  tab = open_story(story)
  story.play(:coax(elephant))
  save_unheard(tab, story)
  coax(tab, elephant)
  expect_shown(tab, 6, elephant.weight, pouch)
  expect tab.has_text(css("body"), "another tab")
  expect_saved(tab, story)
  for label in ["New game", "A fresh bag"] { tab.click(label) }
  expect text_of(tab, ".pouch") == "3"
}

test "when two tabs pick the same elephant, the first to pay ends the other's choice for good" {
  first = open_story(loaded([:maximus, :mo], []))
  second = open_tab("/")
  pick(second, :mo)
  coax(first, :mo)
  for tab in [first, second] { expect_shown(tab, 6, 1, 2) }
  save_story(second, loaded([:maximus, :mo], []))
  expect_shown(second, 7, 0, 3)
}

const hopeful_warning = "{warning} Another elephant might fix it."

test "the warning says that 2 peanuts could fix 8 t to nothing, until there's another draw" {
  tab = open_story(eight_to_nothing())
  expect text_of(tab, ".verdict") == "{hopeful_warning} 2 peanuts could fix it."
  tab.click("Draw")
  expect tab.has_text(css(".verdict"), warning) and not tab.has_text(css(".verdict"), "peanut")
}

test "the warning speaks of peanuts for as long as the pouch has enough" {
  tab = open_story(loaded([:maximus, :mimi, :mo], []))
  expect text_of(tab, ".verdict") == "{hopeful_warning} 3 peanuts could fix it."
  coax(tab, :mo)
  expect_shown(tab, 8, 1, 2)
  expect text_of(tab, ".verdict") == "{hopeful_warning} 2 peanuts could fix it."
  coax(tab, :mo)
  expect_shown(tab, 9, 0, 1)
  expect text_of(tab, ".verdict") == hopeful_warning
}

test "after the wave, a coax can make a balanced order, which the player still has to find" {
  tab = open_story(after_the_wave())
  expect_shown(tab, 15, 15, 3)
  expect text_of(tab, "#quote") == "for 80 of 300 coins"
  expect text_of(tab, ".verdict") == "{warning} 2 peanuts could fix it."
  coax(tab, :finn)
  expect_shown(tab, 13, 17, 1)
  expect stops_shown(tab) == ["Coral", "Fern", "Mango", "Luna"]
  expect text_of(tab, "#quote") == "for 80 of 300 coins"
  expect text_of(tab, ".verdict") == "A different order stays balanced. Drag the stops to find it."
  tab.drag(css(".place b", text: "Mango"), css(".place b", text: "Fern"))
  expect text_of(tab, "#quote") == "for 300 coins" and not tab.has_text(css(".take-off"), "peanut")
  tab.click("Take off")
  wait(13s)
  expect tab.texts(css(".purse, .pouch, .planner h2")) == ["300 coins", "1", "Flight 2 of 4"]
}

test "a full pouch is only mentioned if a coax would help" {
  (second, offer) = each((Elephant.colossa, ""), (:magnus, " 5 peanuts could fix it."))
  var story = after_flights(3)
  board(edit story, [:maximus, second], [])
  tab = open_story(story)
  expect text_of(tab, ".pouch") == "12"
  expect text_of(tab, ".verdict") == "{warning} The next elephant won't be enough to fix it.{offer}"
}

test "the rules explain peanuts, and list the key" {
  tab = open_tab("/")
  tab.click("How to play")
  for phrase in [
    "one per tonne",
    "You start with 3.",
    "3 at most",
    "sells for 20 coins",
    "adds 100.",
    "Coax an elephant across",
  ] {
    expect tab.has_text(role(:dialog), phrase)
  }
}

test "a coax keeps the order on the screen, though a stop is being held" {
  set_time_limit(120s)
  (grip, opener) =
    each((Grip.keys, Opener.c_key), (:keys, :coax), (:keys, :elephant), (:mouse, :c_key))
  tab = open_story(four_stops())
  tab.set_frame_rate(10)
  hold(tab, grip, :fern, :up)
  wait(500ms)
  open_dialog(tab, grip, opener)
  if grip == :mouse { tab.pointer_up() }
  wait(500ms)
  for label in ["Lu, 1 t, for Luna", "Pay and coax"] { tab.click(label) }
  wait(500ms)
  for _ in 0..2 {
    expect_shown(tab, 9, 6, 2)
    expect stops_shown(tab) == fern_second
    tab.reload()
  }
}

test "after C with a stop held, the keys pick and pay for Cub as they do with none held" {
  tab = open_story(loaded([:mimi, :cub], [:flora]))
  tab.click("Move Mango")
  for key in ["c", "down", "space", "enter"] { tab.press(key) }
  expect_shown(tab, 2, 4, 2)
  expect stops_shown(tab) == ["Mango", "Coral", "Fern"]
}

test "after C with a stop held, one Escape closes the dialog, and the stop stays where it was held" {
  tab = open_story(loaded([:magnus], [:cleo]))
  hold(tab, :keys, :mango, :down)
  for key in ["c", "escape"] { tab.press(key) }
  expect_shown(tab, 5, 3, 3)
  expect stops_shown(tab) == ["Coral", "Mango"]
}

test "after C in a drag, the mouse neither moves the stop nor closes the dialog" {
  tab = open_story(four_stops())
  tab.set_frame_rate(10)
  hold(tab, :mouse, :fern, :up)
  wait(500ms)
  last_row = tab.bounding_box(css(".place b", text: "Luna"))
  tab.press("c")
  dialog = tab.bounding_box(css("dialog"))
  tab.point_at(css("dialog"), last_row.x - dialog.x, last_row.y + 25.0 - dialog.y)
  wait(500ms)
  tab.pointer_up()
  wait(500ms)
  expect tab.count(role(:dialog)) == 1
  tab.click("Cancel")
  expect stops_shown(tab) == fern_second
  expect text_of(tab, "#quote") == "for 60 coins"
}
