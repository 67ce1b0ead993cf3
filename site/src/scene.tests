import test_tabs { BrowserTab, css, wait }
import ./herd { Elephant }
import ./playing { draw, is_inside, loaded, open_story, take_off_anyway }
import ./saves { save_story }

with test_tabs

test "each elephant hangs from its talon, and the bird leans to the heavier one" {
  tab = open_story(loaded([:marge, :cub], [:lottie]))
  expect tab.texts(css(".hanging.left text")) == ["4", "1"]
  expect tab.texts(css(".hanging.right .luna text")) == ["3"]
  expect tab.texts(css(".tag")) == ["5 t", "3 t"]
  expect tab.attribute(css(".tilt"), "style") == "rotate: -3deg;"
  expect tab.count(css(".bird.calm")) == 1
}

test "clicking a free place hangs the drawn elephant there" {
  var story = loaded([:maximus], [])
  draw(edit story, :colossa)
  tab = open_story(story)
  expect tab.texts(css(".drawn .coral text")) == ["6"]
  tab.click(css(".free-place.right"))
  expect tab.texts(css(".hanging.right .coral text")) == ["6"]
    and tab.count(css(".free-place")) == 0
  expect tab.count(css(".bird.worried")) == 1
}

test "an elephant is shown ashore or swimming once it has left the bird" {
  tab = open_story(loaded([:maximus], [:cedric]))
  take_off_anyway(tab)
  wait(2s)
  expect tab.texts(css(".actor.ashore text")) == ["6"] and tab.count(css(".bird.alarmed")) == 1
  wait(3s)
  expect tab.texts(css(".swimming text")) == ["5"] and tab.count(css(".hanging")) == 0
}

test "clicking the bag draws, and its count falls once the elephant has left it" {
  tab = open_story(loaded([:mo], []))
  tab.click(css(".bag-count"))
  expect tab.count(css(".drawn")) == 1 and tab.texts(css(".bag-count")) == ["31"]
  tab.click("Left talon")
  expect tab.texts(css(".bag-count")) == ["30"]
}

test "the island under the bird is the one that she has stopped at" {
  var story = loaded([:magnus], [:cleo])
  story.moves += [:move_stop(:coral, 0), :take_off, :fly_on]
  tab = open_story(story)
  scene = tab.bounding_box(css(".scene"))
  sign = tab.bounding_box(css(".sign", text: "Coral"))
  expect sign.x < scene.x + scene.width / 2.0 < sign.x + sign.width
  expect tab.texts(css(".payout")) == ["+3"]
}

test "a lone elephant's rope hangs straight down from its own talon" {
  tab = open_story(loaded([:mo], []))
  expect tab.attribute(css(".rope"), "style")?.contains("rotate: 1.57") == true
}

// A test sees an animation's first frame, and there her wings are at the top of their beat.
fn parts_cut_off(tab: BrowserTab) -> Int {
  picture = tab.bounding_box(css(".scene"))
  tab.bounding_boxes(css(".bird :is(path, ellipse)")).count(part => not is_inside(part, picture))
}

test "her raised wing is in the picture when she leans by 4 t" {
  tab = open_story(loaded([:marge], []))
  tab.resize(1280, 720)
  expect parts_cut_off(tab) == 0
}

test "all of her is in the picture as she's loaded, at any lean and on any screen" {
  set_time_limit(120s)
  (width, height) = each((320, 568), (375, 667), (844, 390), (768, 1024), (1920, 1080))
  tab = open_story(loaded([], []))
  tab.resize(width, height)
  for count in [0, 1, 2, 3, 4, 10] {
    bunch = Elephant.all[..count]
    for story in [loaded(bunch, []), loaded([], bunch)] {
      save_story(tab, story)
      wait(1s)
      expect parts_cut_off(tab) == 0
    }
  }
}
