// How the page fits its screen, and what a player can see on a small one.
import test_tabs { BoundingBox, BrowserTab, becomes_true, css, wait }
import ./herd { Elephant }
import ./playing {
  after_flights, after_the_wave, board, draw, eight_to_nothing, four_stops, is_inside, loaded,
  open_on_phone, open_story, poor_order, stops_shown, take_off_anyway, with_islands_served,
}
import ./saves { save_story }
import ./story { Story }

with test_tabs

fn screen_of(width: Int, height: Int) -> BoundingBox {
  BoundingBox { x: 0.0, y: 0.0, width: F64(width), height: F64(height) }
}

// The pouch, the buttons, the verdict and Take off are all on the screen, each clear of the next.
fn expect_choice_in_sight(tab: BrowserTab, width: Int, height: Int) {
  var top = 0.0
  for part in [".pouch", ".controls", ".verdict", ".take-off"] {
    box = tab.bounding_box(css(part))
    expect is_inside(box, screen_of(width, height)) and box.y >= top
    top = box.y + box.height
  }
}

test "the page fits a small phone, and takeoff brings the bird back into view" {
  tab = open_story(loaded([:mo, :marge, :cecil, :ludwig], [:fortuna, :lottie, :lola]))
  tab.resize(340, 600)
  expect not tab.overflows_horizontally(css("html"))
  tab.focus("Take off")
  expect tab.bounding_box(css(".scene")).y < -100.0
  take_off_anyway(tab)
  expect becomes_true(2s, () => tab.bounding_box(css(".scene")).y > -1.0)
}

test "a stop's figures stay inside its row on a small phone" {
  tab = open_story(loaded([:marge, :cecil, :ludwig], [:fortuna, :lottie, :lola]))
  tab.resize(320, 600)
  expect not tab.overflows_horizontally(css(".planner li"))
}

test "nothing spills out of its box, at any width or stage of a game" {
  set_time_limit(120s)
  var story = with_islands_served(1)
  board(edit story, [:connie, :cecil, :ludwig], [:fortuna, :lottie, :lola])
  var choosing = copy story
  draw(edit choosing, :colossa)
  landed = Story { ..story, moves: story.moves + [:take_off, :fly_on] }
  tab = open_story(each(loaded([], []), story, choosing, landed, with_islands_served(4)))
  var spills = List<(Int, Text)>()
  for width in [320, 340, 360, 390, 543, 544, 895, 896, 1920] {
    tab.resize(width, 700)
    for box in ["html", "header", "section", "li", "button", ".leg", ".token"] {
      if tab.count(css(box)) > 0 and tab.overflows_horizontally(css(box)) {
        spills.push((width, box))
      }
    }
  }

  expect spills == []
}

test "at 375 × 667, the warning and Take off show with the buttons, though there are four stops" {
  tab = open_story(loaded([:maximus, :colossa], [:fig, :lu]))
  tab.resize(375, 667)
  expect tab.count(css(".place")) == 4 and tab.has_text(css(".verdict"), "Takeoff warning")
  expect_choice_in_sight(tab, 375, 667)
}

// On the last flight, no draw can fix 22 t to nothing, but 10 of the 12 peanuts can.
fn longest_warning() -> Story {
  var story = after_flights(3)
  board(edit story, [:maximus, :magnus, :colossa, :cedric], [])
  story
}

// These have from one stop to four, and every verdict, including the longest.
fn sample_loads() -> List<Story> {
  var choosing = loaded([:maximus, :colossa, :fortuna], [:lu])
  draw(edit choosing, :leviathan)
  [
    loaded([:mo], []),
    loaded([:maximus], [:colossa]),
    poor_order(),
    loaded([:mo, :cub], [:fig, :lu]),
    loaded([:magnus, :cecil, :leviathan, :mo, :fig], [:fortuna, :lu, :coco, :mabel, :cub]),
    choosing,
    longest_warning(),
  ]
}

test "whatever the load, a phone shows the verdict and Take off with the buttons" {
  set_time_limit(120s)
  (width, height) = each((375, 667), (360, 640), (390, 664), (430, 932))
  tab = open_story(loaded([], []))
  tab.resize(width, height)
  for story in sample_loads() {
    save_story(tab, story)
    expect_choice_in_sight(tab, width, height)
  }
}

fn is_uncovered(tab: BrowserTab, box: BoundingBox) -> Bool {
  top_bar = tab.bounding_box(css(".page > header"))
  top_bar.y + top_bar.height <= box.y <= tab.bounding_box(css(".planner footer")).y - box.height
}

test "on a phone, scrolling shows all four stops, and the last can be dragged to the top" {
  tab = open_story(four_stops())
  tab.resize(375, 667)
  tab.scroll_by(css(".controls"), 0.0, 260.0)
  wait(1s)
  expect tab.bounding_boxes(css(".planner li")).count(row => is_uncovered(tab, row)) == 4
  expect_choice_in_sight(tab, 375, 667)
  tab.drag(css(".place b", text: "Luna"), css(".place b", text: "Mango"))
  wait(1s)
  expect stops_shown(tab) == ["Luna", "Mango", "Coral", "Fern"]
}

test "when a phone says to drag the stops, one tap brings all four into view" {
  set_time_limit(120s)
  (width, height) = each((375, 667), (360, 640), (812, 375))
  tab = open_on_phone(four_stops(), width, height)
  expect not tab.bounding_boxes(css(".planner li")).any(row => is_uncovered(tab, row))
  tab.tap("Show stops")
  wait(1s)
  expect tab.bounding_boxes(css(".planner li")).count(row => is_uncovered(tab, row)) == 4
  if height > width { expect_choice_in_sight(tab, width, height) }
}

test "a touch screen's larger buttons leave room for the longest warning" {
  set_time_limit(120s)
  (width, height) = each((375, 667), (360, 640), (812, 375))
  tab = open_on_phone(longest_warning(), width, height)
  expect tab.has_text(css(".verdict"), "won't be enough to fix it. 10 peanuts could fix it.")
  expect_choice_in_sight(tab, width, height)
}

test "a phone shows the price with the button that pays it, even with ten on one talon" {
  set_time_limit(120s)
  (width, height) = each((320, 568), (375, 667), (812, 375))
  tab = open_on_phone(loaded(Elephant.all[22..], []), width, height)
  for label in ["Coax", "Leviathan, 6 t, for Luna"] { tab.tap(label) }
  wait(1s)
  dialog = tab.bounding_box(css("dialog"))
  expect is_inside(dialog, screen_of(width, height))
  expect tab.bounding_boxes(css(".offer, dialog button")).all(box => is_inside(box, dialog))
  expect not tab.overflows_horizontally(css("dialog, dialog label"))
}

test "on a short screen, the coax dialog opens with a whole row in sight, and Mimi can be paid for" {
  set_time_limit(120s)
  (width, height, is_touch) = each((568, 260, true), (568, 320, true), (320, 256, false))
  story = eight_to_nothing()
  tab = if is_touch { open_on_phone(story, width, height) } else { open_story(story) }
  tab.resize(width, height)
  if is_touch { tab.tap("Coax") } else { tab.click("Coax") }
  wait(1s)
  expect is_inside(tab.bounding_box(css(".talons")), screen_of(width, height))
  expect is_inside(tab.bounding_box("Maximus, 6 t, for Mango"), tab.bounding_box(css(".talons")))
  if is_touch { tab.tap("Mimi, 2 t, for Mango") } else { tab.click("Mimi, 2 t, for Mango") }
  wait(1s)
  dialog = tab.bounding_box(css("dialog"))
  expect is_inside(dialog, screen_of(width, height))
  expect tab.texts(css(".price")) == ["Mimi wants 2 peanuts."]
  expect tab.bounding_boxes(css(".offer, dialog button")).all(box => is_inside(box, dialog))
  if is_touch { tab.tap("Pay and coax") } else { tab.click("Pay and coax") }
  expect tab.texts(css(".pouch, .tag")) == ["1", "6 t", "2 t"]
}

test "the keys pick the same elephant when the coax dialog's list has to scroll" {
  tab = open_story(loaded([:mimi, :cub, :mo, :fig], [:flora]))
  tab.resize(320, 256)
  for key in ["c", "down", "space"] { tab.press(key) }
  expect tab.texts(css(".price")) == ["Cub wants 1 peanut."]
}

test "the top bar has room for a full purse and the pouch, on a touch screen" {
  tab = open_on_phone(with_islands_served(4), 320, 568)
  for (width, height) in [(320, 568), (368, 667), (544, 800), (812, 375)] {
    tab.resize(width, height)
    expect not tab.overflows_horizontally(css("html, header"))
  }
}

test "the pouch is still in sight on a phone, after takeoff has scrolled back to the bird" {
  tab = open_on_phone(loaded([:cleo], [:magnus]), 375, 667)
  for label in ["Show stops", "Take off"] { tab.tap(label) }
  wait(1s)
  tab.tap("Take off anyway")
  wait(9s)
  for label in ["Draw", "Left talon"] { tab.tap(label) }
  expect_choice_in_sight(tab, 375, 667)
}

test "on a phone, Tab brings each stop into sight" {
  tab = open_story(loaded([:maximus, :colossa, :fortuna], [:lu]))
  tab.resize(375, 667)
  tab.focus("Right talon")
  for name in ["Mango", "Coral", "Fern", "Luna"] {
    tab.press("tab")
    wait(1s)
    expect tab.is_focused("Move {name}") and is_uncovered(tab, tab.bounding_box("Move {name}"))
  }
}

// Each weight is on the screen, in type of about 14 pixels or more, whose line is 16 tall.
fn expect_readable_weights(tab: BrowserTab, width: Int, height: Int) {
  picture = tab.bounding_box(css(".scene"))
  expect is_inside(picture, screen_of(width, height))
  for weight in tab.bounding_boxes(css(".actor text")) {
    expect weight.height >= 16.0 and is_inside(weight, picture)
  }
}

test "at 844 × 390, the lightest elephant's weight can be read" {
  tab = open_story(loaded([:mo], []))
  tab.resize(844, 390)
  expect_readable_weights(tab, 844, 390)
}

test "a phone that's held sideways shows every weight readably, beside the buttons and the verdict" {
  set_time_limit(120s)
  (width, height) = each((844, 390), (812, 375), (932, 430))
  tab = open_story(loaded([], []))
  tab.set_reduced_motion(true)  // A drawn elephant is small until it has popped out of the bag.
  tab.resize(width, height)
  for story in sample_loads() + [loaded(Elephant.all[..10], [])] {
    save_story(tab, story)
    expect_readable_weights(tab, width, height)
    expect_choice_in_sight(tab, width, height)
    picture = tab.bounding_box(css(".scene"))
    expect tab.bounding_boxes(css("header, section")).all(box => box.x >= picture.x + picture.width)
    expect not tab.overflows_horizontally(css("html, header, section, li, button, .leg"))
  }
}

test "a phone shows the whole question before a takeoff, with both its buttons" {
  set_time_limit(120s)
  (width, height) = each((375, 667), (812, 375), (320, 568), (568, 320))
  tab = open_on_phone(loaded([], []), width, height)
  for story in [after_the_wave(), poor_order(), longest_warning()] {
    save_story(tab, story)
    tab.tap("Take off")
    wait(1s)
    dialog = tab.bounding_box(css("dialog"))
    expect is_inside(dialog, screen_of(width, height))
    parts = tab.bounding_boxes(css("dialog h2, dialog p, dialog button"))
    expect parts.size == 5 and parts.all(part => is_inside(part, dialog))
    expect not tab.overflows_horizontally(css("dialog"))
  }
}
