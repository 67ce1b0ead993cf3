import test_tabs { css }
import ./playing { board, fly, loaded, open_story, text_of }

test "the logbook shows past flights' results, and later flights' limits" with test_tabs {
  var story = loaded([:maximus], [:colossa])
  fly(edit story)
  board(edit story, [:freda], [:fergus, :lu])
  fly(edit story)
  tab = open_story(story)
  expect tab.texts(css(".flights small")) == [
    "1 of 2 safe", "6 coins", "0 peanuts", "3 of 3 safe", "30 coins", "3 peanuts", "within 3 t",
    "within 2 t",
  ]
  expect text_of(tab, ".flights [aria-current=true] b") == "Rain"
  expect text_of(tab, ".planner h2") == "Flight 3 of 4" and tab.count(css(".scene.rain")) == 1
  expect text_of(tab, ".purse") == "36 coins" and text_of(tab, ".limit b") == "3 t"
}
