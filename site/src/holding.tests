// What becomes of a stop that's in the player's hand, when they turn to something else.
import test_tabs { BrowserTab, css, open_blank_tab, open_tab, role, wait }
import ./herd { Elephant, Island }
import ./playing {
  answer, draw, four_stops, loaded, open_story, stops_shown, take_off_anyway, text_of,
}
import ./saves { expect_saved, save_story, save_unheard, saved_text }
import ./story { Story }

with test_tabs

// `keys` lifts a stop by Space and `handle` by a click, and both then move it by an arrow. `press`
// is a mouse that's down on a row and hasn't moved, so its drag is yet to begin.
pub type Grip = keys | handle | mouse | finger | press
pub type Direction = up | down

fn row(name: Str) -> Text { css(".place b", text: name) }

// Takes a stop in hand, moves it by one place, and doesn't let go.
pub fn hold(tab: BrowserTab, grip: Grip, stop: Island, direction: Direction) {
  match grip {
    :keys => tab.press_in("Move {stop.title}", "space")
    :handle => tab.click("Move {stop.title}")
    :mouse | :press => {
      tab.point_at(row(stop.title), 5.0, 5.0)
      tab.pointer_down()
    }
    :finger => {
      tab.finger_down(row(stop.title), 5.0, 5.0)
      wait(1s)
    }
  }

  names = tab.texts(css(".place b"))
  at = names.find(stop.title) else panic("{stop.title} isn't a stop")
  (neighbor, y) = if direction == :up { (at - 1, 2.0) } else { (at + 1, 25.0) }
  match grip {
    :keys | :handle => tab.press(direction.name)
    :mouse => tab.point_at(row(names[neighbor]), 5.0, y)
    :finger => tab.finger_move(row(names[neighbor]), 5.0, y)
    :press => {}
  }
}

// Shows the story afresh, and holds one stop in the place of the stop above it.
// Returns the story with that stop put down.
fn show_and_hold(tab: BrowserTab, story: Story, grip: Grip, at: Int) -> Story {
  save_story(tab, story)
  wait(1s)
  stop = story.replay().route[at]
  hold(tab, grip, stop, :up)
  if grip == :press { return story }
  wait(500ms)
  story.with_move(:move_stop(stop, at - 1))
}

// The hand that held the stop goes to the top of the screen, and lets go there.
fn wander_off(tab: BrowserTab, grip: Grip, landmark: Str) {
  if grip is :keys | :handle { return }
  box = tab.bounding_box(landmark)
  (x, y) = (1000.0 - box.x, 130.0 - box.y)
  if grip == :finger { tab.finger_move(landmark, x, y) } else { tab.point_at(landmark, x, y) }
  wait(500ms)
  if grip == :finger { tab.finger_up() } else { tab.pointer_up() }
  wait(500ms)
}

fn expect_shown_and_saved(tab: BrowserTab, story: Story) {
  expect stops_shown(tab) == story.replay().route.map(island => copy island.title)
  expect_saved(tab, story)
}

// Presses a control with whichever pointer is free.
fn poke(tab: BrowserTab, grip: Grip, target: Str) {
  if grip is :mouse | :press { tab.tap(target) } else { tab.click(target) }
}

pub table Opener | heading: Str {
  c_key          | "Coax an elephant"
  coax           | "Coax an elephant"
  elephant       | "Coax an elephant"
  t_key          | "This order would tip her"
  take_off       | "This order would tip her"
  help           | "The rules"
  new_game       | "Start a new game"
}

pub fn open_dialog(tab: BrowserTab, grip: Grip, opener: Opener) {
  match opener {
    :c_key => tab.press("c")
    :coax => poke(tab, grip, "Coax")
    :elephant => poke(tab, grip, css(".hanging .luna text"))
    :t_key => tab.press("t")
    :take_off => poke(tab, grip, "Take off")
    :help => poke(tab, grip, "How to play")
    :new_game => poke(tab, grip, "New game")
  }
}

test "no stop moves behind any dialog, however it was held, and one Escape closes the dialog" {
  set_time_limit(240s)
  grip = Grip.all[each(0..Grip.all.size)]
  tab = open_story(four_stops())
  tab.set_reduced_motion(true)
  tab.set_frame_rate(10)
  for opener in Opener.all {
    settled = show_and_hold(tab, four_stops(), grip, 3)
    open_dialog(tab, grip, opener)
    for key in ["up", "home"] { tab.press(key) }
    wander_off(tab, grip, css("dialog"))
    expect text_of(tab, "dialog h2") == opener.heading
    expect_shown_and_saved(tab, settled)
    tab.press("escape")
    expect tab.count(role(:dialog)) == 0
    expect_shown_and_saved(tab, settled)
  }
}

test "however a stop was held, the keys pay for the elephant that's shown as picked, at its price" {
  set_time_limit(240s)
  grip = Grip.all[each(0..Grip.all.size)]
  story = loaded([:mimi, :cub], [:flora])
  tab = open_story(story)
  tab.set_reduced_motion(true)
  tab.set_frame_rate(10)
  for downs, elephant in [Elephant.mimi, :cub, :flora] {
    settled = show_and_hold(tab, story, grip, 1)
    tab.press("c")
    for _ in 0..downs { tab.press("down") }
    tab.press("space")
    expect text_of(tab, "label:has(:checked) span") == elephant.title
    expect text_of(tab, ".price").starts_with("{elephant.title} wants {elephant.weight} peanut")
    tab.press("enter")
    wander_off(tab, grip, css("h1"))
    expect text_of(tab, ".pouch") == "{3 - elephant.weight}"
    expect_shown_and_saved(tab, settled.with_move(:coax(elephant)))
  }
}

// The orders of `four_stops`, with Fern moved up and as it was.
pub const fern_second: List<Text> = ["Mango", "Fern", "Coral", "Luna"]
pub const fern_third: List<Text> = ["Mango", "Coral", "Fern", "Luna"]

test "a click on Draw or the bag draws one elephant, and the held stop stays after a reload" {
  tab = open_story(four_stops())
  hold(tab, :handle, :fern, :up)
  tab.click(each("Draw", css(".bag-count")))
  for _ in 0..2 {
    expect tab.count(css(".drawn")) == 1 and tab.texts(css(".place b")) == fern_second
    tab.reload()
  }
}

test "How to play and Mute do their jobs, and put a held stop down" {
  (label, sign) = each(("How to play", "The rules"), ("Mute", "Unmute"))
  tab = open_story(four_stops())
  hold(tab, :handle, :fern, :up)
  tab.click(label)
  expect tab.is_visible(sign)
  tab.reload()
  expect stops_shown(tab) == fern_second
}

test "Tab puts a held stop down and goes to the next, but Escape puts it back" {
  (key, order, focus) = each(
    ("tab", fern_second, "Move Coral"),
    ("shift+tab", fern_second, "Move Mango"),
    ("escape", fern_third, "Move Fern"),
  )
  tab = open_story(four_stops())
  hold(tab, :handle, :fern, :up)
  tab.press(key)
  expect stops_shown(tab) == order and tab.is_focused(focus)
  tab.reload()
  expect stops_shown(tab) == order
}

test "a reload puts a held stop back" {
  tab = open_story(four_stops())
  hold(tab, :handle, :fern, :up)
  expect stops_shown(tab) == fern_second
  tab.reload()
  expect stops_shown(tab) == fern_third
}

test "D draws with the stop still in hand, so Escape puts it back" {
  tab = open_story(four_stops())
  hold(tab, :handle, :fern, :up)
  for key in ["d", "escape"] { tab.press(key) }
  wait(1s)
  expect stops_shown(tab) == fern_third and tab.count(css(".drawn")) == 1
}

test "once a click has put a stop down, neither an arrow nor Escape moves it" {
  tab = open_story(four_stops())
  hold(tab, :handle, :fern, :up)
  tab.click(css("h1"))
  for key in ["up", "escape"] { tab.press(key) }
  wait(1s)
  expect stops_shown(tab) == fern_second
}

test "another tab doesn't see a held stop until it's put down, and its draw leaves the stop in hand" {
  first = open_story(four_stops())
  second = open_tab("/")
  hold(first, :handle, :fern, :up)
  expect stops_shown(second) == fern_third
  second.click("Draw")
  wait(1s)
  expect first.count(css(".drawn")) == 1 and stops_shown(first) == fern_second
  expect stops_shown(second) == fern_third
  first.press("space")
  wait(1s)
  for tab in [first, second] { expect stops_shown(tab) == fern_second }
}

test "a takeoff in another tab takes a held stop out of the player's hand" {
  first = open_story(four_stops())
  second = open_tab("/")
  hold(first, :handle, :fern, :up)
  take_off_anyway(second)
  wait(500ms)
  expect text_of(first, ".narration") == "Flying to Mango…" and stops_shown(first) == fern_third
}

test "a click on a talon's button hangs the drawn elephant, and puts a held stop down" {
  var story = four_stops()
  draw(edit story, :mo)
  tab = open_story(story)
  hold(tab, :handle, :fern, :up)
  tab.click("Left talon")
  expect tab.texts(css(".tag")) == ["9 t", "7 t"] and stops_shown(tab) == fern_second
}

// Every button outside the list, each part of the picture that can be clicked, and some that can't.
fn places_elsewhere(is_choosing: Bool) -> List<Text> {
  var places: List<Text> = ["How to play", "Mute", "New game", css("h1"), css(".cargo b")]
  places += [css(".bag-count"), css(".hanging .luna text"), css(".family.luna .aboard")]
  if is_choosing {
    places + ["Left talon", "Right talon", css(".free-place.left")]
  } else {
    places + ["Coax", "Draw", "Take off"]
  }
}

test "a click or tap anywhere else does just what it would if the held stop had been put down" {
  set_time_limit(240s)
  (is_choosing, is_touch) = (each(false, true), each(false, true))
  var story = four_stops()
  if is_choosing { draw(edit story, :mo) }
  (holder, twin) = (open_story(story), open_blank_tab(browser: "twin"))
  twin.visit("/")
  for tab in [holder, twin] {
    tab.set_reduced_motion(true)
    tab.set_frame_rate(4)
  }

  for place in places_elsewhere(is_choosing) {
    save_story(twin, show_and_hold(holder, story, :keys, 3))
    for tab in [holder, twin] {
      if is_touch { tab.tap(place) } else { tab.click(place) }
    }

    expect saved_text(holder) == saved_text(twin)
    expect holder.screen() == twin.screen()
    for tab in [holder, twin] { tab.press("escape") }
  }
}

test "in a tab that's behind, a held stop changes nothing, and Mute still works" {
  tab = open_story(four_stops())
  hold(tab, :handle, :fern, :up)
  newer = loaded([:magnus, :cecil, :mo], [:fortuna, :lu])
  save_unheard(tab, newer)
  tab.click("Mute")
  expect tab.is_visible("Unmute") and tab.has_text(css("body"), "another tab")
  expect_shown_and_saved(tab, newer)
}

test "a finger can scroll the page while a stop is held, and then tap its new place" {
  tab = open_story(four_stops())
  tab.resize(375, 667)
  tab.tap("Move Mango")
  tab.finger_down(css(".narration"), 50.0, 20.0)
  tab.finger_move(css(".narration"), 50.0, -180.0)
  tab.finger_up()
  wait(1s)
  tab.tap(row("Luna"))
  wait(1s)
  expect_shown_and_saved(tab, four_stops().with_move(:move_stop(:mango, 3)))
}

test "Tab puts a stop down however it's held, and the hand can't then move it" {
  set_time_limit(120s)
  grip = each(Grip.keys, Grip.mouse, Grip.finger)
  var story = four_stops()
  if each(false, true) { draw(edit story, :mo) }
  tab = open_story(story)
  tab.set_frame_rate(10)
  settled = show_and_hold(tab, story, grip, 2)
  for key in ["tab", "up"] { tab.press(key) }
  wander_off(tab, grip, css("h1"))
  expect_shown_and_saved(tab, settled)
}

test "taking off flies a stop where the arrow keys have put it, though it's still held" {
  tab = open_story(loaded([:cleo], [:magnus]))
  hold(tab, :handle, :coral, :down)
  wait(1s)
  expect stops_shown(tab) == ["Mango", "Coral"]
  tab.click("Take off")
  wait(10s)
  expect text_of(tab, ".purse") == "16 coins"
}

test "taking off in the middle of a drag flies the route that the plan shows" {
  tab = open_story(loaded([:magnus], [:cleo]))
  hold(tab, :mouse, :mango, :down)
  tab.press("t")
  tab.pointer_up()
  answer(tab, "Take off anyway")
  expect stops_shown(tab) == ["Coral", "Mango"]
  expect text_of(tab, ".narration") == "Flying to Coral…"
}
