// What a player can see on a small screen.
import test_tabs { BoundingBox, BrowserTab, css }
import ./playing { is_inside, loaded, open_story }

with test_tabs

// The buttons, the verdict and Take off are all on the screen, each one clear of the next.
fn expect_choice_in_sight(tab: BrowserTab, width: Int, height: Int) {
  screen = BoundingBox { x: 0.0, y: 0.0, width: F64(width), height: F64(height) }
  var top = 0.0
  for part in [".controls", ".verdict", ".take-off"] {
    box = tab.bounding_box(css(part))
    expect is_inside(box, screen) and box.y >= top
    top = box.y + box.height
  }
}

test "at 375 × 667, the warning and Take off show with the buttons, though there are four stops" {
  tab = open_story(loaded([:maximus, :colossa], [:fig, :lu]))
  tab.resize(375, 667)
  expect tab.count(css(".place")) == 4 and tab.has_text(css(".verdict"), "Takeoff warning")
  expect_choice_in_sight(tab, 375, 667)
}
