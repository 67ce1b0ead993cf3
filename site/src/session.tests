import json
import test_tabs { BrowserTab, wait }
import ./playing { board, loaded, open_story, text_of, with_islands_served }

with test_tabs

// A tab that's frozen, or in the back/forward cache, misses another tab's save like this.
fn save_unheard(tab: BrowserTab, newer: Story) {
  tab.store(:local, "two-talons", json.encode(newer), is_heard: false)
}

test "a tab that's behind doesn't take off with a load that it hasn't shown" {
  tab = open_story(loaded([:magnus], [:cleo]))
  save_unheard(tab, loaded([:magnus, :leviathan], [:cleo]))
  expect text_of(tab, ".verdict") == "Balanced all the way."
  tab.click("Take off")
  wait(2s)
  expect text_of(tab, ".narration") == "Draw another, or order your stops and take off."
  expect text_of(tab, ".verdict").starts_with("Takeoff warning")
}

test "Play again, in a tab that's behind, doesn't erase a game that's under way" {
  tab = open_story(with_islands_served(4))
  save_unheard(tab, with_islands_served(3))
  tab.click("Play again")
  expect text_of(tab, ".purse") == "624 coins"
}
