import test_tabs { BrowserTab, becomes_true, css, open_blank_tab, open_tab, wait }
import ./herd { Elephant }
import ./playing {
  board, confirm_if_short, draw, loaded, open_story, poor_order, take_off_anyway, text_of,
  with_islands_served,
}
import ./saves { expect_saved, save_text, save_unheard }
import ./story { Story }

with test_tabs

test "the buttons only offer the moves that are allowed" {
  tab = open_tab("/")
  expect tab.is_disabled("Left talon")
    and tab.is_disabled("Right talon")
    and tab.is_disabled("Take off")
  tab.click("Draw")
  expect tab.is_disabled("Draw") and tab.is_disabled("Take off")
  tab.click("Right talon")
  expect tab.is_disabled("Left talon") and text_of(tab, ".draws-left") == "up to 9 more"
  take_off_anyway(tab)
  expect tab.is_disabled("Draw") and tab.is_disabled("Take off")
  wait(5s)
  expect not tab.is_disabled("Draw") and text_of(tab, ".draws-left") == "up to 10 more"
}

test "each talon shows its weight, and what the drawn elephant would make it" {
  var story = loaded([:maximus, :cub], [:freda])
  draw(edit story, :ludwig)
  tab = open_story(story)
  expect text_of(tab, ".narration") == "Ludwig, 5 t, for Luna. Which talon?"
  expect tab.texts(css(".talon-button small")) == ["7 t + 5 = 12 t", "4 t + 5 = 9 t"]
  tab.double_click("Right talon")
  expect tab.texts(css(".talon-button small")) == ["7 t", "9 t"]
}

test "the button, the key and the bag all draw whoever the shuffle has next" {
  var story = loaded([], [])
  tab = open_story(story)
  for turn in 0..6 {
    match turn % 3 {
      0 => tab.click("Draw")
      1 => tab.press("d")
      else => tab.click(css(".bag-count"))
    }

    story.play(story.next_draw())
    :choosing(drawn) = story.replay().phase else panic("nobody has been drawn")
    expect text_of(tab, ".narration").starts_with("{drawn.title}, ")
    story.play(:hang(:left))
    tab.click("Left talon")
  }
}

test "a flight collects fares at each stop, until the bird tips" {
  tab = open_story(poor_order())
  take_off_anyway(tab)
  wait(100ms)
  for (narration, purse) in [
    ("Flying to Mango…", "0 coins"),
    ("2 elephants ashore at Mango, for 15 coins.", "15 coins"),
    ("Flying to Coral…", "15 coins"),
    ("1 elephant ashore at Coral, for 9 coins.", "24 coins"),
    ("Flying to Fern…", "24 coins"),
    ("Splash! 1 elephant swims back to the bag.", "24 coins"),
  ] {
    expect text_of(tab, ".narration") == narration and text_of(tab, ".purse") == purse
    wait(1.5s)
  }
}

test "a reload doesn't put a drawn elephant back" {
  tab = open_tab("/")
  tab.click("Draw")
  question = text_of(tab, ".narration")
  tab.reload()
  expect text_of(tab, ".narration") == question and tab.is_disabled("Draw")
}

test "a flight pays once, though it's reloaded and a second tab flies it too" {
  first = open_story(loaded([:magnus], [:cleo]))
  second = open_tab("/")
  first.click("Take off")
  wait(2s)
  first.reload()
  wait(10s)
  for tab in [first, second] {
    expect text_of(tab, ".purse") == "16 coins" and not tab.is_disabled("Draw")
  }
}

test "a flight goes on, though another tab flew a moment of it that this one hadn't heard of" {
  var story = loaded([:magnus], [:cleo])
  story.play(:take_off)
  tab = open_story(story)
  story.play(:fly_on)
  save_unheard(tab, story)
  wait(10s)
  expect text_of(tab, ".purse") == "16 coins" and not tab.is_disabled("Draw")
}

test "a draw follows the shuffle, though another tab made one that this one hadn't heard of" {
  var story = loaded([], [])
  tab = open_story(story)
  story.play(story.next_draw())
  story.play(:hang(:left))
  save_unheard(tab, story)
  tab.click("Draw")
  expect_saved(tab, story)
  tab.click("Draw")
  story.play(story.next_draw())
  expect_saved(tab, story)
}

test "a damaged save gives a new game" {
  tab = open_blank_tab()
  save_text(tab, "[oops")
  tab.visit("/")
  tab.click("Draw")
  expect not tab.is_disabled("Left talon")
}

test "the game can be played when nothing can be saved" {
  tab = open_tab("/")
  tab.set_storage_full(true)
  tab.click("Draw")
  tab.click("Left talon")
  expect text_of(tab, ".draws-left") == "up to 9 more"
}

test "a saved game can be flown on when the storage fills up" {
  tab = open_story(loaded([:magnus], [:cleo]))
  tab.set_storage_full(true)
  tab.click("Take off")
  wait(7s)
  expect text_of(tab, ".purse") == "16 coins" and not tab.is_disabled("Draw")
}

test "the page fits a small phone, and takeoff brings the bird back into view" {
  tab = open_story(loaded([:mo, :marge, :cecil, :ludwig], [:fortuna, :lottie, :lola]))
  tab.resize(340, 600)
  expect not tab.overflows_horizontally(css("html"))
  tab.focus("Take off")
  expect tab.bounding_box(css(".scene")).y < -100.0
  take_off_anyway(tab)
  expect becomes_true(2s, () => tab.bounding_box(css(".scene")).y > -1.0)
}

test "a stop's figures stay inside its row on a small phone" {
  tab = open_story(loaded([:marge, :cecil, :ludwig], [:fortuna, :lottie, :lola]))
  tab.resize(320, 600)
  expect not tab.overflows_horizontally(css(".planner li"))
}

test "nothing spills out of its box, at any width or stage of a game" {
  set_time_limit(120s)
  var story = with_islands_served(1)
  board(edit story, [:connie, :cecil, :ludwig], [:fortuna, :lottie, :lola])
  var choosing = copy story
  draw(edit choosing, :colossa)
  landed = Story { ..story, moves: story.moves + [:take_off, :fly_on] }
  tab = open_story(each(loaded([], []), story, choosing, landed, with_islands_served(4)))
  var spills = List<(Int, Text)>()
  for width in [320, 340, 360, 390, 543, 544, 895, 896, 1920] {
    tab.resize(width, 700)
    for box in ["html", "header", "section", "li", "button", ".leg", ".token"] {
      if tab.count(css(box)) > 0 and tab.overflows_horizontally(css(box)) {
        spills.push((width, box))
      }
    }
  }

  expect spills == []
}

test "random clicks never break the page" {
  set_time_limit(120s)
  open_tab("/").run_random_steps(80)
}

// Reads the weight from a sentence such as "Mo, 1 t, for Mango. Which talon?"
fn drawn_weight(tab: BrowserTab) -> Int {
  text_of(tab, ".narration").split(' ').list()[1].to_int() else panic("nobody has been drawn")
}

test "a whole game adds up each talon, and pays what the takeoff button promised" {
  set_time_limit(180s)
  tab = open_tab("/")
  tab.set_reduced_motion(true)
  var coins = 0, peanuts = 3
  for flight in 0..4 {
    var left = 0, right = 0
    for _ in 0..5 {
      tab.click("Draw")
      is_left_lighter = left < right
      if is_left_lighter { left += drawn_weight(tab) } else { right += drawn_weight(tab) }
      tab.click(if is_left_lighter { "Left talon" } else { "Right talon" })
      expect tab.texts(css(".tag")) == ["{left} t", "{right} t"]
    }

    quote = text_of(tab, "#quote")
    coins += quote.split(' ').list()[1].to_int() else panic("there's no quote")
    if tab.has_text(css(".take-off"), "and gather 3 peanuts") { peanuts += 3 }
    if flight == 3 { coins += 20 * peanuts }
    tab.click("Take off")
    confirm_if_short(tab, quote)
    wait(15s)
    expect text_of(tab, ".purse") == "{coins} coins" and text_of(tab, ".pouch") == "{peanuts}"
  }

  expect coins > 20 * peanuts and text_of(tab, ".total") == "{coins} coins"
}

test "the last flight can empty the bag" {
  var story = with_islands_served(3)
  board(edit story, Elephant.all[24..31], [])
  tab = open_story(story)
  expect text_of(tab, ".draws-left") == "up to 1 more"
  tab.click("Draw")
  tab.click("Right talon")
  expect tab.is_disabled("Draw")
  expect text_of(tab, ".narration") == "The bag is empty. Order your stops and take off."
}
