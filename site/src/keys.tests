import test_tabs { css, open_tab, role, wait }
import ./playing { draw, loaded, open_story, text_of, with_islands_served }

with test_tabs

test "the keys load the bird and take off, and do nothing out of turn" {
  tab = open_tab("/")
  for key in ["t", "left", "d", "d", "t", "left", "right", "d", "right", "d", "right"] {
    tab.press(key)
  }

  expect tab.count(css(".hanging.left")) == 1 and tab.count(css(".hanging.right")) == 2
  for key in ["t", "tab", "enter"] { tab.press(key) }  // This load would tip, so she asks first.
  expect text_of(tab, ".narration").starts_with("Flying to")
}

test "keys that are pressed in the air don't change the flight or hold it up" {
  tab = open_story(loaded([:magnus], [:cleo]))
  for key in ["t", "d", "left", "t", "right", "d", "t"] {
    tab.press(key)
    wait(900ms)
  }

  expect text_of(tab, ".purse") == "16 coins" and text_of(tab, ".draws-left") == "up to 10 more"
}

test "the keys are off while the rules are open" {
  tab = open_tab("/")
  tab.click("How to play")
  tab.press("d")
  tab.press("escape")
  expect tab.count(css(".drawn")) == 0
  tab.press("d")
  expect tab.count(css(".drawn")) == 1
}

test "a stop can be moved by the keys, without hanging the drawn elephant" {
  var story = loaded([:magnus], [:cleo])
  draw(edit story, :lu)
  tab = open_story(story)
  tab.focus("Move Mango")
  for key in ["space", "right", "down", "space"] { tab.press(key) }
  expect tab.texts(css(".place b")) == ["Coral", "Mango"] and tab.count(css(".drawn")) == 1
}

test "Tab shows every tooltip that the pointer can, during a game and after it" {
  set_time_limit(120s)
  tab = open_story(each(loaded([:magnus], [:cleo]), with_islands_served(4)))
  tab.set_frame_rate(4)
  var shown = Set<Text>()
  tab.focus("How to play")
  for _ in 0..tab.count(css("button, [data-tip]")) {
    wait(400ms)
    for tip in tab.texts(role(:tooltip)) { shown.add(tip) }
    tab.press("tab")
  }

  expect shown.size == tab.count(css("[data-tip], [title], svg title"))
}
