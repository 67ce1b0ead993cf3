// Which day's bag a player gets. story.tests has the draws that come from it.
import clock { FakeClock }
import test_tabs { BrowserTab, open_blank_tab, open_tab, wait }
import time
import ./playing { loaded, text_of }
import ./saves { expect_saved, save_story, saved_story, saved_text }
import ./words

with test_tabs

test "a first visit plays today's bag" {
  tab = open_tab("/")
  tab.click("Draw")
  first = text_of(tab, ".narration")
  tab.click("New game")
  tab.click("Today's bag")
  tab.click("Draw")
  expect text_of(tab, ".narration") == first
}

test "today's bag goes by the player's own date, even if the page was opened yesterday" {
  // A test's clock starts at 09:00 UTC on March 1, which is 23:00 the day before in Honolulu.
  tab = open_blank_tab()
  tab.set_time_zone("Pacific/Honolulu")
  tab.visit("/")
  tab.click("Draw")
  expect words.shuffle_name(saved_story(tab).shuffle) == "The bag for 2027-02-28"
  wait(2h)
  tab.click("New game")
  tab.click("Today's bag")
  expect words.shuffle_name(saved_story(tab).shuffle) == "The bag for 2027-03-01"
}

// The player is in Honolulu, where midnight is ten hours after UTC's.
fn clock_at(local_time: Str) -> FakeClock {
  FakeClock { ms: (time.parse("{local_time}:00-10:00") else panic("that isn't a time")).ms() }
}

fn open_in_honolulu() -> BrowserTab {
  tab = open_blank_tab()
  tab.set_time_zone("Pacific/Honolulu")
  tab.visit("/")
  tab
}

fn expect_draw(tab: BrowserTab, name: Str, bag: Str) {
  tab.click("Draw")
  expect text_of(tab, ".narration").starts_with("{name}, ") and text_of(tab, ".bag-name") == bag
  tab.click("Left talon")
}

test "a first visit that's left open past midnight draws from the new day's bag"
    with Clock = clock_at("2027-01-07T23:50") {
  tab = open_in_honolulu()
  for key in ["t", "left"] { tab.press(key) }
  wait(20m)
  expect text_of(tab, ".bag-name") == "Today's bag"
  expect_draw(tab, "Coco", "The bag for 2027-01-08")
}

test "today's bag moves on if it was chosen yesterday, and the page is reopened"
    with Clock = clock_at("2027-01-07T23:50") {
  yesterday = open_in_honolulu()
  for label in ["New game", "Today's bag"] { yesterday.click(label) }
  expect saved_text(yesterday).contains("2027-01-07")
  yesterday.close()
  wait(20m)
  expect_draw(open_in_honolulu(), "Coco", "The bag for 2027-01-08")
}

test "two tabs that were opened on different days play one bag"
    with Clock = clock_at("2027-01-07T23:50") {
  first = open_in_honolulu()
  wait(20m)
  second = open_in_honolulu()
  expect_draw(first, "Coco", "The bag for 2027-01-08")
  expect_draw(second, "Connie", "The bag for 2027-01-08")
}

test "a day's bag keeps the date of its first draw" with Clock = clock_at("2027-01-08T23:55") {
  tab = open_in_honolulu()
  expect_draw(tab, "Coco", "The bag for 2027-01-08")
  wait(20m)
  if each(false, true) { tab.reload() }
  expect_draw(tab, "Connie", "The bag for 2027-01-08")
}

test "an untouched fresh bag stays as it is past midnight"
    with Clock = clock_at("2027-01-07T23:50") {
  tab = open_in_honolulu()
  var fresh = loaded([], [])
  save_story(tab, fresh)
  wait(20m)
  expect text_of(tab, ".bag-name") == "A fresh bag"
  tab.click("Draw")
  fresh.play(fresh.next_draw())
  expect_saved(tab, fresh)
  expect text_of(tab, ".bag-name") == "A fresh bag"
}
