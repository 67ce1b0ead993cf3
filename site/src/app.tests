import test_tabs { BrowserTab, css, open_tab, wait }
import ./herd { Elephant }
import ./playing {
  board, confirm_if_short, draw, loaded, open_story, poor_order, take_off_anyway, text_of,
  with_islands_served,
}

with test_tabs

test "the buttons only offer the moves that are allowed" {
  tab = open_tab("/")
  expect tab.is_disabled("Left talon")
    and tab.is_disabled("Right talon")
    and tab.is_disabled("Take off")
  tab.click("Draw")
  expect tab.is_disabled("Draw") and tab.is_disabled("Take off")
  tab.click("Right talon")
  expect tab.is_disabled("Left talon") and text_of(tab, ".draws-left") == "up to 9 more"
  take_off_anyway(tab)
  expect tab.is_disabled("Draw") and tab.is_disabled("Take off")
  wait(5s)
  expect not tab.is_disabled("Draw") and text_of(tab, ".draws-left") == "up to 10 more"
}

test "each talon shows its weight, and what the drawn elephant would make it" {
  var story = loaded([:maximus, :cub], [:freda])
  draw(edit story, :ludwig)
  tab = open_story(story)
  expect text_of(tab, ".narration") == "Ludwig, 5 t, for Luna. Which talon?"
  expect tab.texts(css(".talon-button small")) == ["7 t + 5 = 12 t", "4 t + 5 = 9 t"]
  tab.double_click("Right talon")
  expect tab.texts(css(".talon-button small")) == ["7 t", "9 t"]
}

test "the button, the key and the bag all draw whoever the shuffle has next" {
  var story = loaded([], [])
  tab = open_story(story)
  for turn in 0..6 {
    match turn % 3 {
      0 => tab.click("Draw")
      1 => tab.press("d")
      else => tab.click(css(".bag-count"))
    }

    story.play(story.next_draw())
    :choosing(drawn) = story.replay().phase else panic("nobody has been drawn")
    expect text_of(tab, ".narration").starts_with("{drawn.title}, ")
    story.play(:hang(:left))
    tab.click("Left talon")
  }
}

test "a flight collects fares at each stop, until the bird tips" {
  tab = open_story(poor_order())
  take_off_anyway(tab)
  wait(100ms)
  for (narration, purse) in [
    ("Flying to Mango…", "0 coins"),
    ("2 elephants ashore at Mango, for 15 coins.", "15 coins"),
    ("Flying to Coral…", "15 coins"),
    ("1 elephant ashore at Coral, for 9 coins.", "24 coins"),
    ("Flying to Fern…", "24 coins"),
    ("Splash! 1 elephant swims back to the bag.", "24 coins"),
  ] {
    expect text_of(tab, ".narration") == narration and text_of(tab, ".purse") == purse
    wait(1.5s)
  }
}

test "random clicks never break the page" {
  set_time_limit(120s)
  open_tab("/").run_random_steps(80)
}

// Reads the weight from a sentence such as "Mo, 1 t, for Mango. Which talon?"
fn drawn_weight(tab: BrowserTab) -> Int {
  text_of(tab, ".narration").split(' ').list()[1].to_int() else panic("nobody has been drawn")
}

test "a whole game adds up each talon, and pays what the takeoff button promised" {
  set_time_limit(180s)
  tab = open_tab("/")
  tab.set_reduced_motion(true)
  var coins = 0, peanuts = 3
  for flight in 0..4 {
    var left = 0, right = 0
    for _ in 0..5 {
      tab.click("Draw")
      is_left_lighter = left < right
      if is_left_lighter { left += drawn_weight(tab) } else { right += drawn_weight(tab) }
      tab.click(if is_left_lighter { "Left talon" } else { "Right talon" })
      expect tab.texts(css(".tag")) == ["{left} t", "{right} t"]
    }

    quote = text_of(tab, "#quote")
    coins += quote.split(' ').list()[1].to_int() else panic("there's no quote")
    if tab.has_text(css(".take-off"), "and gather 3 peanuts") { peanuts += 3 }
    if flight == 3 { coins += 20 * peanuts }
    tab.click("Take off")
    confirm_if_short(tab, quote)
    wait(15s)
    expect text_of(tab, ".purse") == "{coins} coins" and text_of(tab, ".pouch") == "{peanuts}"
  }

  expect coins > 20 * peanuts and text_of(tab, ".total") == "{coins} coins"
}

test "the last flight can empty the bag" {
  var story = with_islands_served(3)
  board(edit story, Elephant.all[24..31], [])
  tab = open_story(story)
  expect text_of(tab, ".draws-left") == "up to 1 more"
  tab.click("Draw")
  tab.click("Right talon")
  expect tab.is_disabled("Draw")
  expect text_of(tab, ".narration") == "The bag is empty. Order your stops and take off."
}
