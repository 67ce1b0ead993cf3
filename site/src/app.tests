import test_tabs { open_tab, wait }
import ./playing { text_of }

with test_tabs

test "the buttons only offer the moves that are allowed" {
  tab = open_tab("/")
  expect tab.is_disabled("Left talon")
    and tab.is_disabled("Right talon")
    and tab.is_disabled("Take off")
  tab.click("Draw")
  expect tab.is_disabled("Draw") and tab.is_disabled("Take off")
  tab.click("Right talon")
  expect tab.is_disabled("Left talon") and text_of(tab, ".draws-left") == "9 left"
  tab.click("Take off")
  expect tab.is_disabled("Draw") and tab.is_disabled("Take off")
  wait(5s)
  expect not tab.is_disabled("Draw") and text_of(tab, ".draws-left") == "10 left"
}
