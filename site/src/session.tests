import clock { FakeClock }
import test_tabs { BrowserTab, css, open_blank_tab, wait }
import time
import ./holding { hold }
import ./playing { loaded, open_story, text_of, with_islands_served }
import ./saves { expect_saved, save_story, save_text, save_unheard, saved_story, saved_text }

with test_tabs

test "a tab that's behind doesn't take off with a load that it hasn't shown" {
  tab = open_story(loaded([:magnus], [:cleo]))
  save_unheard(tab, loaded([:magnus, :leviathan], [:cleo]))
  expect text_of(tab, ".verdict") == "Balanced all the way."
  tab.click("Take off")
  wait(2s)
  expect text_of(tab, ".narration") == "Draw another, or order your stops and take off."
  expect text_of(tab, ".verdict").starts_with("Takeoff warning")
}

test "Play again, in a tab that's behind, doesn't erase a game that's under way" {
  tab = open_story(with_islands_served(4))
  save_unheard(tab, with_islands_served(3))
  tab.click("Play again")
  expect text_of(tab, ".purse") == "624 coins"
}

type Control =
  | draw
  | hang
  | drag
  | take_off
  | hold_and_click
  | hold_and_key
  | hold_and_draw
  | timer
  | play_again
  | new_game

fn story_for(control: Control) -> Story {
  if control == :play_again { return with_islands_served(4) }
  var shown = loaded([:magnus], [:cleo])
  if control == :hang { playing.draw(edit shown, :lu) }
  if control == :timer { shown.play(:take_off) }
  shown
}

fn operate(tab: BrowserTab, control: Control) {
  match control {
    :draw => tab.click("Draw")
    :hang => tab.press("left")
    :drag => tab.drag(css(".place b", text: "Coral"), css(".place b", text: "Mango"))
    :take_off => tab.click("Take off")
    :hold_and_click | :hold_and_key | :hold_and_draw => {
      tab.press("escape")
      hold(tab, :keys, :mango, :down)
      match control {
        :hold_and_click => tab.click("Take off")
        :hold_and_draw => tab.click("Draw")
        else => tab.press("t")
      }
    }
    :timer => wait(1.6s)
    :play_again => tab.click("Play again")
    :new_game => for label in ["New game", "Today's bag"] { tab.click(label) }
  }
}

test "whatever is done in a tab that's behind only brings it up to date, and then works" {
  set_time_limit(120s)
  control = Control.all[each(0..Control.all.size)]
  tab = open_story(story_for(control))
  newer = Story { ..story_for(control), shuffle: :fresh(2) }
  save_unheard(tab, newer)
  operate(tab, control)
  expect_saved(tab, newer)
  expect tab.has_text(css("body"), "another tab") == (control != :timer)
  operate(tab, control)
  expect saved_story(tab) != newer
}

test "a tab that's behind can still be played, if the save was erased or damaged" {
  // An erased game starts afresh, and a damaged one goes on from what this tab has.
  (text, draws_left) = each((none, 9), (some("[oops"), 7))
  tab = open_story(loaded([:magnus], [:cleo]))
  save_text(tab, text, is_heard: false)
  tab.set_storage_full(each(false, true))
  for label in ["Draw", "Draw", "Left talon"] { tab.click(label) }
  expect text_of(tab, ".draws-left") == "up to {draws_left} more"
}

// The player is in Honolulu, where midnight is ten hours after UTC's.
fn clock_at(local_time: Str) -> FakeClock {
  FakeClock { ms: (time.parse("{local_time}:00-10:00") else panic("that isn't a time")).ms() }
}

fn open_in_honolulu() -> BrowserTab {
  tab = open_blank_tab()
  tab.set_time_zone("Pacific/Honolulu")
  tab.visit("/")
  tab
}

fn expect_draw(tab: BrowserTab, name: Str, bag: Str) {
  tab.click("Draw")
  expect text_of(tab, ".narration").starts_with("{name}, ") and text_of(tab, ".bag-name") == bag
  tab.click("Left talon")
}

test "a first visit that's left open past midnight draws from the new day's bag"
    with Clock = clock_at("2027-01-07T23:50") {
  tab = open_in_honolulu()
  for key in ["t", "left"] { tab.press(key) }
  wait(20m)
  expect text_of(tab, ".bag-name") == "Today's bag"
  expect_draw(tab, "Coco", "The bag for 2027-01-08")
}

test "today's bag moves on if it was chosen yesterday, and the page is reopened"
    with Clock = clock_at("2027-01-07T23:50") {
  yesterday = open_in_honolulu()
  for label in ["New game", "Today's bag"] { yesterday.click(label) }
  expect saved_text(yesterday).contains("2027-01-07")
  yesterday.close()
  wait(20m)
  expect_draw(open_in_honolulu(), "Coco", "The bag for 2027-01-08")
}

test "two tabs that were opened on different days play one bag"
    with Clock = clock_at("2027-01-07T23:50") {
  first = open_in_honolulu()
  wait(20m)
  second = open_in_honolulu()
  expect_draw(first, "Coco", "The bag for 2027-01-08")
  expect_draw(second, "Connie", "The bag for 2027-01-08")
}

test "a day's bag keeps the date of its first draw" with Clock = clock_at("2027-01-08T23:55") {
  tab = open_in_honolulu()
  expect_draw(tab, "Coco", "The bag for 2027-01-08")
  wait(20m)
  if each(false, true) { tab.reload() }
  expect_draw(tab, "Connie", "The bag for 2027-01-08")
}

test "an untouched fresh bag stays as it is past midnight"
    with Clock = clock_at("2027-01-07T23:50") {
  tab = open_in_honolulu()
  var fresh = loaded([], [])
  save_story(tab, fresh)
  wait(20m)
  expect text_of(tab, ".bag-name") == "A fresh bag"
  tab.click("Draw")
  fresh.play(fresh.next_draw())
  expect_saved(tab, fresh)
  expect text_of(tab, ".bag-name") == "A fresh bag"
}
