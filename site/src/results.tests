import test_tabs { BrowserTab, css, open_blank_tab, open_tab, wait }
import ./playing {
  after_flights, board, coax, fly, loaded, open_story, text_of, with_islands_served,
}
import ./saves { save_text, saved_story }

with test_tabs

// The flights pay 6, 30, 0 and 2, and deliver five elephants. Six peanuts are left, worth 120.
fn modest_game() -> Story {
  var story = loaded([:maximus], [:colossa])
  fly(edit story)
  board(edit story, [:freda], [:fergus, :lu])
  fly(edit story)
  board(edit story, [:colossa], [])
  fly(edit story)
  board(edit story, [], [:mimi])
  fly(edit story)
  story
}

fn takings(tab: BrowserTab) -> List<Text> { tab.texts(css(".takings :is(dt, dd)")) }

test "the end shows the fares, who got where, and a result to copy" {
  tab = open_story(modest_game())
  expect text_of(tab, ".total") == "158 coins" and text_of(tab, ".results h2") == "Fledgling"
  expect takings(tab) == ["Fares", "38", "6 peanuts sold", "120"]
  expect text_of(tab, ".narration")
    == "The island is gone. 27 elephants sail off in the bag, free of charge."
  expect tab.texts(css(".settlement text")).join(" ") == "Mango 6 2 Coral Fern 5 4 Luna 1"
  tab.click("Copy result")
  expect tab.copied()
    == "Two Talons of Elephants\nA fresh bag: 158 coins (Fledgling)\n🐘💦\n🐘🐘🐘\n💦\n🐘"
}

test "the whole herd can be saved" {
  tab = open_story(with_islands_served(4))
  expect text_of(tab, ".narration") == "Every last elephant is ashore!"
  expect text_of(tab, ".total") == "1,112 coins" and text_of(tab, ".results h2") == "Roc Star"
  expect tab.count(css(".elephant")) == 32 and tab.count(css(".bag-count")) == 0
}

// Everyone gets off on the last flight, but Lu is never drawn.
fn all_but_lu() -> Story {
  var story = with_islands_served(3)
  board(edit story, [:leviathan, :loretta, :lola], [:ludwig, :lottie, :lenny, :leo])
  fly(edit story)
  story
}

test "one elephant short of the herd gets no bonus, and a first game has no best score to beat" {
  tab = open_story(all_but_lu())
  expect text_of(tab, ".narration")
    == "The island is gone. 1 elephant sails off in the bag, free of charge."
  expect tab.texts(css(".results h2, .total")) == ["Jumbo Jet", "979 coins"]
  expect takings(tab) == ["Fares", "799", "9 peanuts sold", "180"]
  expect tab.count(css(".record")) == 0
}

test "New game only speaks of giving up a game between its first draw and its end" {
  giving_up = "This gives up the game that you're playing."
  tab = open_story(all_but_lu())
  tab.click("New game")
  expect not tab.is_visible(giving_up)
  tab.click("A fresh bag")
  expect saved_story(tab).earlier_best == 979
  tab.click("New game")
  expect not tab.is_visible(giving_up)
  for label in ["Cancel", "Draw", "New game"] { tab.click(label) }
  expect tab.is_visible(giving_up)
}

test "eight at a time gathers two peanuts a flight, and nothing is sold until she's home from the last" {
  games = [1, 2, 3, 4].map(count => with_islands_served(count).replay())
  expect games.map(game => game.pouch) == [5, 7, 9, 9]
  expect games.map(game => game.coins()) == [208, 416, 624, 1112]
  var story = with_islands_served(4)
  _ = story.moves.pop()
  tab = open_story(story)
  second = open_tab("/")
  expect text_of(tab, ".purse") == "832 coins"
  wait(5s)
  for shown in [tab, second] {
    expect shown.texts(css(".purse, .pouch")) == ["1,112 coins", "9"]
  }
}

// The version before peanuts saved this for each flight, and paid 832 coins in all.
const old_flight_of_eight = """
  \{"draw":0},\{"hang":"left"},\{"draw":0},\{"hang":"left"},
  \{"draw":3},\{"hang":"left"},\{"draw":4},\{"hang":"left"},
  \{"draw":0},\{"hang":"right"},\{"draw":0},\{"hang":"right"},
  \{"draw":0},\{"hang":"right"},\{"draw":0},\{"hang":"right"},"take_off","fly_on","fly_on"
  """

test "a game that was finished before peanuts is recounted once, and counts for the best score" {
  (before, record, after) =
    each((987, "That beats your best of 987!", 1112), (1120, "Your best is 1,120.", 1120))
  moves = [old_flight_of_eight; 4].join(",")
  first = open_blank_tab()
  save_text(first, `{"shuffle":{"fresh":1},"moves":[` + moves + `],"earlier_best":` + "{before}}")
  first.visit("/")
  first.reload()
  for tab in [first, open_tab("/")] {
    expect takings(tab) == ["Fares", "832", "9 peanuts sold", "180", "The whole herd", "100"]
    expect tab.texts(css(".purse, .pouch, .total, .record"))
      == ["1,112 coins", "9", "1,112 coins", record]
  }

  first.click("Play again")
  expect saved_story(first).earlier_best == after and text_of(first, ".pouch") == "3"
}

test "peanuts that were spent aren't sold, and the copied result shows the coax" {
  var story = after_flights(3)
  board(edit story, [:maximus, :magnus], [])
  tab = open_story(story)
  coax(tab, :magnus)
  tab.click("Take off")
  wait(4s)
  expect takings(tab) == ["Fares", "27", "7 peanuts sold", "140"]
  expect text_of(tab, ".total") == "167 coins" and text_of(tab, ".results h2") == "Fledgling"
  tab.click("Copy result")
  expect tab.copied()
    == "Two Talons of Elephants\nA fresh bag: 167 coins (Fledgling)\n🐘\n🐘\n🐘\n🐘🐘🥜"
}

test "each coax ends the line of its own flight, even one that tipped, and a refused one doesn't" {
  var story = loaded([:maximus, :mo], [])
  story.moves += [:coax(:mo), :coax(:maximus), :coax(:mo)]
  fly(edit story)
  board(edit story, [:lu], [])
  fly(edit story)
  expect words.summary(story.replay(), story.shuffle).ends_with(")\n💦💦🥜🥜\n🐘")
}

test "a tie doesn't beat the record" {
  (earlier_best, record) = each((157, "That beats your best of 157!"), (158, "Your best is 158."))
  tab = open_story(Story { ..modest_game(), earlier_best })
  expect text_of(tab, ".record") == record
  tab.click("Play again")
  expect text_of(tab, ".purse") == "0 coins" and text_of(tab, ".bag-count") == "32"
}

test "a new game can be declined, or begun in the middle of a flight" {
  tab = open_story(loaded([:magnus], [:cleo]))
  tab.click("New game")
  expect tab.is_visible("This gives up the game that you're playing.")
  tab.click("Cancel")
  tab.click("Take off")
  wait(2s)
  expect text_of(tab, ".purse") == "10 coins"
  tab.click("New game")
  tab.click("A fresh bag")
  wait(5s)
  expect text_of(tab, ".purse") == "0 coins" and text_of(tab, ".bag-count") == "32"
}

test "each fresh bag has a new shuffle, and the best score outlasts them" {
  tab = open_story(modest_game())
  var rolls = Set.of([saved_story(tab).next_roll()])
  tab.click("Play again")
  rolls.add(saved_story(tab).next_roll())
  for _ in 0..2 {
    tab.click("New game")
    tab.click("A fresh bag")
    rolls.add(saved_story(tab).next_roll())
  }

  expect rolls.size == 4 and saved_story(tab).earlier_best == 158
}
