import test_tabs { css, role, wait }
import ./playing { board, draw, fly, loaded, open_story, text_of }

test "the herd shows who is in the bag, aboard and ashore" with test_tabs {
  // Maximus gets off first, which tips Colossa into the sea.
  var story = loaded([:maximus], [:colossa])
  fly(edit story)
  board(edit story, [:freda], [:lu])
  draw(edit story, :cub)
  tab = open_story(story)
  expect text_of(tab, ".census") == "29 in the bag · 2 aboard · 1 ashore"
  expect tab.count(css(".token.bag")) == 29 and tab.count(css(".coral .token.bag")) == 8
  expect tab.texts(css(".token.aboard")) == ["4", "1"]
  expect tab.name_of(css(".token.ashore")) == "Maximus, 6 t, for Mango: ashore"
}

test "the keyboard can find out who a token is, and where it's going" with test_tabs {
  tab = open_story(loaded([], []))
  tab.press_in("Take off", "tab")
  wait(500ms)
  expect tab.texts(role(:tooltip)) == ["Mo, 1 t, for Mango: in the bag"]
}
