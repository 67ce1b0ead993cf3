// The loads, steps and questions that tests share. Those for the saved game are in saves.tests.
import test_tabs { BoundingBox, BrowserTab, css, open_blank_tab, wait }
import ./herd { Elephant }
import ./load { Side }
import ./saves { save_story }
import ./story { Story }

pub const warning = "Takeoff warning: no order of stops stays balanced."

// The text of the one element that matches.
pub fn text_of(tab: BrowserTab, selector: Str) -> Text {
  [text] = tab.texts(css(selector)) else panic("{selector} doesn't match exactly one element")
  text
}

// The stops from the top of the screen down. While one is held, that isn't the document's order.
pub fn stops_shown(tab: BrowserTab) -> List<Text> {
  tab.texts(css(".place b")).sorted_by(name => tab.bounding_box(css(".place b", text: name)).y)
}

pub fn is_inside(inner: BoundingBox, outer: BoundingBox) -> Bool {
  outer.x <= inner.x <= outer.x + outer.width - inner.width
    and outer.y <= inner.y <= outer.y + outer.height - inner.height
}

pub fn draw(edit story: Story, elephant: Elephant) {
  at = story.replay().bag.find(elephant) else panic("{elephant.title} isn't in the bag")
  story.play(:draw(u32(at)))
}

pub fn board(edit story: Story, left: [Elephant], right: [Elephant]) {
  for (side, elephants) in [(Side.left, left), (Side.right, right)] {
    for elephant in elephants {
      draw(edit story, elephant)
      story.play(:hang(side))
    }
  }
}

// A first flight that's ready to take off.
pub fn loaded(left: [Elephant], right: [Elephant]) -> Story {
  var story = Story { shuffle: :fresh(1) }
  board(edit story, left, right)
  story
}

// No order stays balanced, but Mimi can be coaxed across for 2 peanuts.
pub fn eight_to_nothing() -> Story { loaded([:maximus, :mimi], []) }

// The talons hold 8 and 6. Mango takes 5 off the left and Coral 3, so she would tip before Fern.
// Another order works.
pub fn poor_order() -> Story { loaded([:mo, :marge, :cecil], [:fortuna]) }

// The order is Mango, Coral, Fern, Luna, which tips. With Fern second, it stays balanced.
pub fn four_stops() -> Story { loaded([:magnus, :cecil], [:fortuna, :lu]) }

// Ten are aboard, in the order Coral, Fern, Mango, Luna, and no order stays balanced.
pub fn after_the_wave() -> Story {
  loaded([:cub, :fortuna, :finn, :monty, :felix], [:lola, :connie, :mabel, :marge, :leo])
}

pub fn open_story(story: Story) -> BrowserTab {
  tab = open_blank_tab()
  save_story(tab, story)
  tab.visit("/")
  tab
}

pub fn open_on_phone(story: Story, width: Int, height: Int) -> BrowserTab {
  tab = open_blank_tab()
  tab.add_touch_screen()
  tab.resize(width, height)
  save_story(tab, story)
  tab.visit("/")
  tab
}

// Opens the choice of whom to coax, and picks this one.
pub fn pick(tab: BrowserTab, elephant: Elephant) {
  tab.click("Coax")
  tab.click("{elephant.title}, {elephant.weight} t, for {elephant.destination.title}")
}

pub fn coax(tab: BrowserTab, elephant: Elephant) {
  pick(tab, elephant)
  tab.click("Pay and coax")
}

// The heading and the sentences of the takeoff box, or nothing if it's closed.
pub fn question(tab: BrowserTab) -> List<Text> { tab.texts(css("dialog h2, dialog p")) }

// Clicks a button of the box that asks before a takeoff, once it will take a click.
pub fn answer(tab: BrowserTab, button: Str) {
  wait(800ms)
  tab.click(button)
}

pub fn take_off_anyway(tab: BrowserTab) {
  tab.click("Take off")
  answer(tab, "Take off anyway")
}

// For a load that the test didn't choose. A flight that would tip is quoted "for 24 of 56 coins".
pub fn confirm_if_short(tab: BrowserTab, quote: Str) {
  if quote.contains(" of ") { tab.press_in("Take off anyway", "enter") }
}

pub fn fly(edit story: Story) {
  story.play(:take_off)
  while story.replay().is_away() { story.play(:fly_on) }
}

// Flies this many islands' passengers, one island at a time, with 13 t on each talon.
pub fn with_islands_served(count: Int) -> Story {
  var story = loaded([], [])
  for family in Elephant.all[..8 * count].chunks(8) {
    board(edit story, family[..2] + [family[5], family[7]], family[2..5] + [family[6]])
    fly(edit story)
  }

  story
}

// Lu, Lola and Leo fly alone, one to a flight, and pay 1, 2 and 2 coins.
pub fn after_flights(count: Int) -> Story {
  var story = loaded([], [])
  for elephant in [Elephant.lu, :lola, :leo][..count] {
    board(edit story, [elephant], [])
    fly(edit story)
  }

  story
}
