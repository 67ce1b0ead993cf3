// What closes each of the four dialogs.
import test_tabs { css, open_tab, role, wait }
import ./playing { eight_to_nothing, open_story, text_of }
import ./saves { expect_saved }

with test_tabs

test "a draw in another tab closes the coax dialog and the takeoff box, and no other dialog" {
  (opener, closes) =
    each(("Coax", true), ("Take off", true), ("How to play", false), ("New game", false))
  first = open_story(eight_to_nothing())
  second = open_tab("/")
  first.click(opener)
  expect first.count(role(:dialog)) == 1
  second.click("Draw")
  expect first.count(role(:dialog)) == if closes { 0 } else { 1 }
  expect first.count(css(".drawn")) == 1
  expect text_of(first, ".narration") == text_of(second, ".narration")
}

test "a click outside closes any dialog but the takeoff box, and changes nothing" {
  set_time_limit(120s)
  (opener, closes) =
    each(("Coax", true), ("Take off", false), ("How to play", true), ("New game", true))
  story = eight_to_nothing()
  tab = open_story(story)
  tab.click(opener)
  if opener == "Coax" { tab.click("Mimi, 2 t, for Mango") }
  wait(1s)
  tab.point_at(css("dialog"), -30.0, 30.0)
  tab.pointer_down()
  tab.pointer_up()
  expect tab.count(role(:dialog)) == if closes { 0 } else { 1 }
  expect_saved(tab, story)
}
