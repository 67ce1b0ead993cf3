import json
import test_tabs { BrowserTab, css, open_blank_tab, open_tab, wait }
import ./playing { board, fly, loaded, open_story, text_of, with_islands_served }

with test_tabs

// The flights pay 6, 30, 0 and 2, and deliver five elephants.
fn modest_game() -> Story {
  var story = loaded([:maximus], [:colossa])
  fly(edit story)
  board(edit story, [:freda], [:fergus, :lu])
  fly(edit story)
  board(edit story, [:colossa], [])
  fly(edit story)
  board(edit story, [], [:mimi])
  fly(edit story)
  story
}

test "the end shows the fares, who got where, and a result to copy" {
  tab = open_story(modest_game())
  expect text_of(tab, ".total") == "38 coins" and text_of(tab, ".results h2") == "Fledgling"
  expect text_of(tab, ".narration")
    == "The island is gone. 27 elephants sail off in the bag, free of charge."
  expect tab.texts(css(".settlement text")).join(" ") == "Mango 6 2 Coral Fern 5 4 Luna 1"
  tab.click("Copy result")
  expect tab.copied()
    == "Two Talons of Elephants\nA fresh bag: 38 coins (Fledgling)\n🐘💦\n🐘🐘🐘\n💦\n🐘"
}

test "the whole herd can be saved" {
  tab = open_story(with_islands_served(4))
  expect text_of(tab, ".narration") == "Every last elephant is ashore!"
  expect text_of(tab, ".total") == "832 coins" and text_of(tab, ".results h2") == "Jumbo Jet"
  expect tab.count(css(".elephant")) == 32 and tab.count(css(".bag-count")) == 0
}

test "a tie doesn't beat the record" {
  (earlier_best, record) = each((37, "That beats your best of 37!"), (38, "Your best is 38."))
  tab = open_story(Story { ..modest_game(), earlier_best })
  expect text_of(tab, ".record") == record
  tab.click("Play again")
  expect text_of(tab, ".purse") == "0 coins" and text_of(tab, ".bag-count") == "32"
}

test "a new game can be declined, or begun in the middle of a flight" {
  tab = open_story(loaded([:magnus], [:cleo]))
  tab.click("New game")
  expect tab.is_visible("This gives up the game that you're playing.")
  tab.click("Cancel")
  tab.click("Take off")
  wait(2s)
  expect text_of(tab, ".purse") == "10 coins"
  tab.click("New game")
  tab.click("A fresh bag")
  wait(5s)
  expect text_of(tab, ".purse") == "0 coins" and text_of(tab, ".bag-count") == "32"
}

test "a first visit plays today's bag" {
  tab = open_tab("/")
  tab.click("Draw")
  first = text_of(tab, ".narration")
  tab.click("New game")
  tab.click("Today's bag")
  tab.click("Draw")
  expect text_of(tab, ".narration") == first
}

fn saved_story(tab: BrowserTab) -> Story {
  json.decode<Story>(tab.stored(:local, "two-talons") else panic("nothing has been saved"))
}

test "today's bag goes by the player's own date, even if the page was opened yesterday" {
  // A test's clock starts at 09:00 UTC on March 1, which is 23:00 the day before in Honolulu.
  tab = open_blank_tab()
  tab.set_time_zone("Pacific/Honolulu")
  tab.visit("/")
  tab.click("Draw")
  expect words.shuffle_name(saved_story(tab).shuffle) == "The bag for 2027-02-28"
  wait(2h)
  tab.click("New game")
  tab.click("Today's bag")
  expect words.shuffle_name(saved_story(tab).shuffle) == "The bag for 2027-03-01"
}

test "each fresh bag has a new shuffle, and the best score outlasts them" {
  tab = open_story(modest_game())
  var rolls = Set.of([saved_story(tab).next_roll()])
  tab.click("Play again")
  rolls.add(saved_story(tab).next_roll())
  for _ in 0..2 {
    tab.click("New game")
    tab.click("A fresh bag")
    rolls.add(saved_story(tab).next_roll())
  }

  expect rolls.size == 4 and saved_story(tab).earlier_best == 38
}
