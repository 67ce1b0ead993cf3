// What a player can see on a small screen.
import json
import test_tabs { BoundingBox, BrowserTab, css, wait }
import ./herd { Elephant }
import ./playing { draw, is_inside, loaded, open_story, stops_shown }
import ./story { Story }

with test_tabs

fn screen_of(width: Int, height: Int) -> BoundingBox {
  BoundingBox { x: 0.0, y: 0.0, width: F64(width), height: F64(height) }
}

// The buttons, the verdict and Take off are all on the screen, each one clear of the next.
fn expect_choice_in_sight(tab: BrowserTab, width: Int, height: Int) {
  var top = 0.0
  for part in [".controls", ".verdict", ".take-off"] {
    box = tab.bounding_box(css(part))
    expect is_inside(box, screen_of(width, height)) and box.y >= top
    top = box.y + box.height
  }
}

test "at 375 × 667, the warning and Take off show with the buttons, though there are four stops" {
  tab = open_story(loaded([:maximus, :colossa], [:fig, :lu]))
  tab.resize(375, 667)
  expect tab.count(css(".place")) == 4 and tab.has_text(css(".verdict"), "Takeoff warning")
  expect_choice_in_sight(tab, 375, 667)
}

// These have from one stop to four, and every verdict, including the longest.
fn sample_loads() -> List<Story> {
  var choosing = loaded([:maximus, :colossa, :fortuna], [:lu])
  draw(edit choosing, :leviathan)
  [
    loaded([:mo], []),
    loaded([:maximus], [:colossa]),
    loaded([:mo, :marge, :cecil], [:fortuna]),
    loaded([:mo, :cub], [:fig, :lu]),
    loaded([:magnus, :cecil, :leviathan, :mo, :fig], [:fortuna, :lu, :coco, :mabel, :cub]),
    choosing,
  ]
}

test "whatever the load, a phone shows the verdict and Take off with the buttons" {
  set_time_limit(120s)
  (width, height) = each((375, 667), (360, 640), (390, 664), (430, 932))
  tab = open_story(loaded([], []))
  tab.resize(width, height)
  for story in sample_loads() {
    tab.store(:local, "two-talons", json.encode(story))
    expect_choice_in_sight(tab, width, height)
  }
}

fn is_uncovered(tab: BrowserTab, box: BoundingBox) -> Bool {
  0.0 <= box.y <= tab.bounding_box(css(".planner footer")).y - box.height
}

test "on a phone, scrolling shows all four stops, and the last can be dragged to the top" {
  tab = open_story(loaded([:magnus, :cecil], [:fortuna, :lu]))
  tab.resize(375, 667)
  tab.scroll_by(css(".controls"), 0.0, 260.0)
  wait(1s)
  expect tab.bounding_boxes(css(".planner li")).count(row => is_uncovered(tab, row)) == 4
  expect_choice_in_sight(tab, 375, 667)
  tab.drag(css(".place b", text: "Luna"), css(".place b", text: "Mango"))
  wait(1s)
  expect stops_shown(tab) == ["Luna", "Mango", "Coral", "Fern"]
}

test "on a phone, Tab brings each stop into sight" {
  tab = open_story(loaded([:maximus, :colossa, :fortuna], [:lu]))
  tab.resize(375, 667)
  tab.focus("Right talon")
  for name in ["Mango", "Coral", "Fern", "Luna"] {
    tab.press("tab")
    wait(1s)
    expect tab.is_focused("Move {name}") and is_uncovered(tab, tab.bounding_box("Move {name}"))
  }
}

// Each weight is on the screen, in type of about 14 pixels or more, whose line is 16 tall.
fn expect_readable_weights(tab: BrowserTab, width: Int, height: Int) {
  picture = tab.bounding_box(css(".scene"))
  expect is_inside(picture, screen_of(width, height))
  for weight in tab.bounding_boxes(css(".actor text")) {
    expect weight.height >= 16.0 and is_inside(weight, picture)
  }
}

test "at 844 × 390, the lightest elephant's weight can be read" {
  tab = open_story(loaded([:mo], []))
  tab.resize(844, 390)
  expect_readable_weights(tab, 844, 390)
}

test "a phone that's held sideways shows every weight readably, beside the buttons and the verdict" {
  set_time_limit(120s)
  (width, height) = each((844, 390), (812, 375), (932, 430))
  tab = open_story(loaded([], []))
  tab.set_reduced_motion(true)  // A drawn elephant is small until it has popped out of the bag.
  tab.resize(width, height)
  for story in sample_loads() + [loaded(Elephant.all[..10], [])] {
    tab.store(:local, "two-talons", json.encode(story))
    expect_readable_weights(tab, width, height)
    expect_choice_in_sight(tab, width, height)
    picture = tab.bounding_box(css(".scene"))
    expect tab.bounding_boxes(css("header, section")).all(box => box.x >= picture.x + picture.width)
    expect not tab.overflows_horizontally(css("html, header, section, li, button, .leg"))
  }
}
