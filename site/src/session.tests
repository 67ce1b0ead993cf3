// Saving, reloading, and a second tab.
import test_tabs { BrowserTab, css, open_blank_tab, open_tab, wait }
import ./holding { hold }
import ./playing { loaded, open_story, text_of, with_islands_served }
import ./saves { expect_saved, save_text, save_unheard, saved_story }

with test_tabs

test "a reload doesn't put a drawn elephant back" {
  tab = open_tab("/")
  tab.click("Draw")
  question = text_of(tab, ".narration")
  tab.reload()
  expect text_of(tab, ".narration") == question and tab.is_disabled("Draw")
}

test "a flight pays once, though it's reloaded and a second tab flies it too" {
  first = open_story(loaded([:magnus], [:cleo]))
  second = open_tab("/")
  first.click("Take off")
  wait(2s)
  first.reload()
  wait(10s)
  for tab in [first, second] {
    expect text_of(tab, ".purse") == "16 coins" and not tab.is_disabled("Draw")
  }
}

test "a flight goes on, though another tab flew a moment of it that this one hadn't heard of" {
  var latest = loaded([:magnus], [:cleo])
  latest.play(:take_off)
  tab = open_story(latest)
  latest.play(:fly_on)
  save_unheard(tab, latest)
  wait(10s)
  expect text_of(tab, ".purse") == "16 coins" and not tab.is_disabled("Draw")
}

test "a draw follows the shuffle, though another tab made one that this one hadn't heard of" {
  var latest = loaded([], [])
  tab = open_story(latest)
  latest.play(latest.next_draw())
  latest.play(:hang(:left))
  save_unheard(tab, latest)
  tab.click("Draw")
  expect_saved(tab, latest)
  tab.click("Draw")
  latest.play(latest.next_draw())
  expect_saved(tab, latest)
}

test "a damaged save gives a new game" {
  tab = open_blank_tab()
  save_text(tab, "[oops")
  tab.visit("/")
  tab.click("Draw")
  expect not tab.is_disabled("Left talon")
}

test "the game can be played when nothing can be saved" {
  tab = open_tab("/")
  tab.set_storage_full(true)
  tab.click("Draw")
  tab.click("Left talon")
  expect text_of(tab, ".draws-left") == "up to 9 more"
}

test "a saved game can be flown on when the storage fills up" {
  tab = open_story(loaded([:magnus], [:cleo]))
  tab.set_storage_full(true)
  tab.click("Take off")
  wait(7s)
  expect text_of(tab, ".purse") == "16 coins" and not tab.is_disabled("Draw")
}

test "a tab that's behind doesn't take off with a load that it hasn't shown" {
  tab = open_story(loaded([:magnus], [:cleo]))
  save_unheard(tab, loaded([:magnus, :leviathan], [:cleo]))
  expect text_of(tab, ".verdict") == "Balanced all the way."
  tab.click("Take off")
  wait(2s)
  expect text_of(tab, ".narration") == "Draw another, or order your stops and take off."
  expect text_of(tab, ".verdict").starts_with("Takeoff warning")
}

test "Play again, in a tab that's behind, doesn't erase a game that's under way" {
  tab = open_story(with_islands_served(4))
  save_unheard(tab, with_islands_served(3))
  tab.click("Play again")
  expect text_of(tab, ".purse") == "624 coins"
}

type Control =
  | draw
  | hang
  | drag
  | take_off
  | hold_and_click
  | hold_and_key
  | hold_and_draw
  | timer
  | play_again
  | new_game

fn story_for(control: Control) -> Story {
  if control == :play_again { return with_islands_served(4) }
  var shown = loaded([:magnus], [:cleo])
  if control == :hang { playing.draw(edit shown, :lu) }
  if control == :timer { shown.play(:take_off) }
  shown
}

fn operate(tab: BrowserTab, control: Control) {
  match control {
    :draw => tab.click("Draw")
    :hang => tab.press("left")
    :drag => tab.drag(css(".place b", text: "Coral"), css(".place b", text: "Mango"))
    :take_off => tab.click("Take off")
    :hold_and_click | :hold_and_key | :hold_and_draw => {
      tab.press("escape")
      hold(tab, :keys, :mango, :down)
      match control {
        :hold_and_click => tab.click("Take off")
        :hold_and_draw => tab.click("Draw")
        else => tab.press("t")
      }
    }
    :timer => wait(1.6s)
    :play_again => tab.click("Play again")
    :new_game => for label in ["New game", "Today's bag"] { tab.click(label) }
  }
}

test "whatever is done in a tab that's behind only brings it up to date, and then works" {
  set_time_limit(120s)
  control = Control.all[each(0..Control.all.size)]
  tab = open_story(story_for(control))
  newer = Story { ..story_for(control), shuffle: :fresh(2) }
  save_unheard(tab, newer)
  operate(tab, control)
  expect_saved(tab, newer)
  expect tab.has_text(css("body"), "another tab") == (control != :timer)
  operate(tab, control)
  expect saved_story(tab) != newer
}

test "a tab that's behind can still be played, if the save was erased or damaged" {
  // An erased game starts afresh, and a damaged one goes on from what this tab has.
  (text, draws_left) = each((none, 9), (some("[oops"), 7))
  tab = open_story(loaded([:magnus], [:cleo]))
  save_text(tab, text, is_heard: false)
  tab.set_storage_full(each(false, true))
  for label in ["Draw", "Draw", "Left talon"] { tab.click(label) }
  expect text_of(tab, ".draws-left") == "up to {draws_left} more"
}
