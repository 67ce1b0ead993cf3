import test_tabs { BrowserTab, css, wait }
import ./herd { Elephant, Island }
import ./holding { Grip, fern_second, fern_third, hold }
import ./load { Side }
import ./model { lean_of, order_is_balanced, some_order_is_balanced }
import ./playing {
  after_flights, board, confirm_if_short, draw, fly, four_stops, loaded, open_story, poor_order,
  stops_shown, take_off_anyway, text_of, warning,
}
import ./saves { save_story }
import ./story { Story }

with test_tabs

test "the plan shows what each stop leaves on each talon" {
  tab = open_story(poor_order())
  expect text_of(tab, ".planner .limit") == "Talons may differ by up to 4 t"
  expect text_of(tab, ".cargo small") == "14 t × 4 aboard"
  expect tab.texts(css(".place b")) == ["Mango", "Coral", "Fern"]
  expect tab.texts(css(".place small")) == ["2 get off", "1 gets off", "missed"]
  expect tab.texts(css(".tonnes")) == ["8", "6", "3", "6", "0", "6", "0", "0"]
  expect tab.texts(css(".bead")) == ["2", "3", "6", "0"]
  expect tab.name_of(css(".gauge.over svg")) == "6 t heavier on the right, which is too much"
  expect tab.attribute(css(".start .bead"), "style") == "translate: -20px;"
  expect tab.attribute(css(".over .swing"), "x1") == "30"
  expect tab.attribute(css(".over .swing"), "x2") == "60"
  expect tab.attribute(css(".start .band"), "width") == "90"
}

test "a bead gives the whole lean, but goes no further than 8 t, and the bird stops at 12 degrees" {
  tab = open_story(loaded([:maximus, :colossa], []))
  expect tab.texts(css(".place b")) == ["Mango", "Coral"]
  expect tab.texts(css(".bead")) == ["12", "6", "0"]
  expect tab.attribute(css(".start .bead"), "style") == "translate: -80px;"
  expect tab.attribute(css(".tilt"), "style") == "rotate: -12deg;"
}

test "a poor order gets no warning, and dragging a stop mends it" {
  tab = open_story(poor_order())
  expect text_of(tab, ".verdict") == "A different order stays balanced. Drag the stops to find it."
  expect text_of(tab, "#quote") == "for 24 of 56 coins"
  tab.drag(css(".place b", text: "Fern"), css(".place b", text: "Coral"))
  expect tab.texts(css(".place b")) == ["Mango", "Fern", "Coral"]
  expect text_of(tab, ".verdict") == "Balanced all the way."
    and text_of(tab, "#quote") == "for 56 coins"
  tab.click("Take off")
  wait(8s)
  expect tab.texts(css(".receipt"))
    == ["Mango paid 20 coins", "Fern paid 24 coins", "Coral paid 12 coins"]
  wait(2s)
  expect text_of(tab, ".purse") == "56 coins"
}

// The stops are in the order Mango, Coral, Luna, Fern, and she would tip before Fern.
fn nine_aboard() -> Story {
  loaded([:magnus, :cecil, :leviathan, :mo, :fig], [:fortuna, :lu, :coco, :mabel])
}

// Follows a flight from takeoff, and checks all that's shown of each stop's pay as she lands there.
fn expect_stops_pay(tab: BrowserTab, stops: [(Island, Int)]) {
  var purse = 0
  for (island, fares) in stops {
    wait(1s)
    expect text_of(tab, ".purse") == "{purse} coins"
    wait(1s)
    purse += fares
    expect text_of(tab, ".purse") == "{purse} coins" and text_of(tab, ".payout") == "+{fares}"
    expect text_of(tab, ".narration").ends_with("at {island.title}, for {fares} coins.")
    expect text_of(tab, ".receipt:has(.{island.name})") == "{island.title} paid {fares} coins"
    expect not tab.has_text(css(".take-off"), "would be delivered")
    expect text_of(tab, ".pouch") == "3" and not tab.has_text(css(".take-off"), "peanut")
    wait(1s)
  }
}

test "a flight that tips is quoted and paid for just those that it delivers" {
  tab = open_story(nine_aboard())
  expect text_of(tab, "#quote") == "for 147 of 252 coins"
  expect text_of(tab, "#shortfall") == "7 of 9 would be delivered: 21 t × 7"
  expect not tab.has_text(css(".verdict, .take-off"), "peanut")
  take_off_anyway(tab)
  expect_stops_pay(tab, [(:mango, 63), (:coral, 35), (:luna, 49)])
  wait(2s)
  expect tab.texts(css(".swimming .fern text")) == ["1", "6"]
  expect text_of(tab, ".purse") == "147 coins"
  wait(4s)
  expect tab.texts(css(".flights li:first-child small"))
    == ["7 of 9 safe", "147 coins", "0 peanuts"]
  expect text_of(tab, ".purse") == "147 coins" and text_of(tab, ".pouch") == "3"
}

test "the same load pays in full in an order that delivers everyone" {
  var story = nine_aboard()
  story.moves += [:move_stop(:luna, 0), :move_stop(:fern, 1)]
  tab = open_story(story)
  expect text_of(tab, ".verdict") == "Balanced all the way."
  expect text_of(tab, "#quote") == "for 252 coins"
  expect text_of(tab, "#gathering") == "and gather 1 peanut"
  expect not tab.has_text(css(".take-off"), "would be delivered")
  tab.click("Take off")
  expect_stops_pay(tab, [(:luna, 63), (:fern, 63), (:mango, 81), (:coral, 45)])
  wait(1s)
  expect tab.texts(css(".flights li:first-child small")) == ["9 of 9 safe", "252 coins", "1 peanut"]
  expect text_of(tab, ".pouch") == "4" and tab.name_of(css(".pouch")) == "4 peanuts in the pouch"
}

test "an elephant that boards only to swim adds nothing to the fares" {
  var story = loaded([:maximus, :magnus], [:marge, :mabel])
  draw(edit story, :fergus)
  tab = open_story(story)
  expect text_of(tab, "#quote") == "for 72 coins"
  tab.click("Right talon")
  expect text_of(tab, "#quote") == "for 72 of 115 coins"
  expect text_of(tab, "#shortfall") == "4 of 5 would be delivered: 18 t × 4"
  take_off_anyway(tab)
  expect_stops_pay(tab, [(:mango, 72)])
  wait(2s)
  expect tab.texts(css(".swimming .fern text")) == ["5"]
  wait(4s)
  expect text_of(tab, ".purse") == "72 coins"
}

test "the rules say that only those delivered count" {
  tab = open_story(poor_order())
  tab.click("How to play")
  expect tab.has_text(css(".rules"), "Fares are tonnes delivered × elephants delivered.")
}

test "the warning shows when no order works, and goes when another elephant makes one" {
  var story = loaded([:maximus], [:colossa])
  draw(edit story, :mabel)
  tab = open_story(story)
  expect text_of(tab, ".verdict") == "{warning} Another elephant might fix it."
  tab.click("Right talon")
  expect text_of(tab, ".verdict") == "A different order stays balanced. Drag the stops to find it."
}

test "the warning doesn't hold out hope of a last draw that can't fix it" {
  tab = open_story(
    loaded([:ludwig, :fergus, :fortuna, :mimi], [:lu, :loretta, :lottie, :maximus, :magnus])
  )
  expect not tab.is_disabled("Draw")
  expect text_of(tab, ".verdict") == "{warning} The next elephant won't be enough to fix it."
}

test "a hopeless load can still take off, once the wave has stopped the draws" {
  tab = open_story(loaded([:mo, :mimi, :milo, :cub, :coco, :chip, :fig, :fifi, :finn, :lu], []))
  expect text_of(tab, ".verdict") == "{warning} Luckily, elephants can swim."
  expect tab.is_disabled("Draw") and text_of(tab, "#quote") == "for 0 of 160 coins"
  take_off_anyway(tab)
  expect tab.count(css(".verdict")) == 0 and tab.count(css(".planner ul[inert]")) == 1
}

// On each flight, the light elephant weighs just the limit, and each heavy one a tonne more.
// `purse` is what the earlier flights paid.
table Edge | limit: Int | mango: Elephant | light: Elephant | heavy: Elephant | purse: Int {
  first    | 4          | :magnus         | :connie         | :cedric         | 0
  second   | 3          | :marge          | :cleo           | :connie         | 1
  third    | 3          | :marge          | :cleo           | :connie         | 3
  fourth   | 2          | :mabel          | :coco           | :cleo           | 5
}

fn open_at_edge(edge: Edge, on_right: Elephant) -> BrowserTab {
  var story = after_flights(Int(edge))
  board(edit story, [edge.mango], [on_right])
  open_story(story)
}

test "on every flight, a route that leans by just the limit is called balanced, and is" {
  edge = Edge.all[each(0..4)]
  fares = 2 * (2 * edge.limit + 1)
  tab = open_at_edge(edge, edge.light)
  expect text_of(tab, ".limit b") == "{edge.limit} t"
  expect tab.count(css(".band[width='{20 * edge.limit + 10}']")) == 3
  expect text_of(tab, ".verdict.success") == "Balanced all the way."
  expect tab.texts(css(".place small")) == ["1 gets off", "1 gets off"]
  expect tab.count(css(".gauge.over")) == 0 and tab.count(css(".bird.calm")) == 1
  expect text_of(tab, ".ready #quote") == "for {fares} coins"
  tab.click("Take off")
  wait(7s)
  sale = if edge == :fourth { 240 } else { 0 }  // The game ends with 12 peanuts.
  expect text_of(tab, ".purse") == "{edge.purse + fares + sale} coins"
}

test "on every flight, an order that leans a tonne too far tips, but gets no warning" {
  edge = Edge.all[each(0..4)]
  fares = edge.limit
  tab = open_at_edge(edge, edge.light)
  tab.drag(css(".place b", text: "Coral"), css(".place b", text: "Mango"))
  expect text_of(tab, ".verdict") == "A different order stays balanced. Drag the stops to find it."
  expect tab.texts(css(".place small")) == ["1 gets off", "missed"]
  expect text_of(tab, ".over .bead") == "{edge.limit + 1}" and tab.count(css(".bird.calm")) == 1
  expect tab.count(css(".verdict.success, .take-off.ready")) == 0
  expect text_of(tab, "#quote") == "for {fares} of {2 * (2 * edge.limit + 1)} coins"
  take_off_anyway(tab)
  wait(5s)
  expect text_of(tab, ".narration") == "Splash! 1 elephant swims back to the bag."
  expect text_of(tab, ".purse") == "{edge.purse + fares} coins"
}

test "on every flight, the warning shows if both orders lean a tonne too far" {
  edge = Edge.all[each(0..4)]
  tab = open_at_edge(edge, edge.heavy)
  expect text_of(tab, ".verdict") == "{warning} Another elephant might fix it."
  expect tab.count(css(".verdict.danger[role=alert]")) == 1
  expect tab.count(css(".bird.worried")) == 1
}

fn expected_verdict(hung: [(Elephant, Side)], order: [Island], limit: Int) -> Str {
  if order_is_balanced(hung, order, limit) { return "Balanced all the way." }
  if some_order_is_balanced(hung, limit) { "A different order stays balanced." } else { warning }
}

test "the plan agrees with a plain model, as each elephant of three whole games is hung" {
  set_time_limit(180s)
  tab = open_story(loaded([], []))
  var seen = Set<(Int, Text)>()
  for seed in 0..3 {
    var story = Story { shuffle: :fresh(seed) }
    for flight, limit in [4, 3, 3, 2] {
      var hung = List<(Elephant, Side)>(), order = List<Island>()
      while story.replay().can_draw() {
        story.play(story.next_draw())
        :choosing(drawn) = story.replay().phase else panic("nobody has been drawn")
        side = if lean_of(hung, order) > 0 { Side.left } else { Side.right }
        story.play(:hang(side))
        hung.push((drawn, side))
        if not order.has(drawn.destination) { order.push(drawn.destination) }

        save_story(tab, story)
        verdict = expected_verdict(hung, order, limit)
        expect text_of(tab, ".verdict").starts_with(verdict)
        expect tab.texts(css(".place b")) == order.map(island => copy island.title)
        expect tab.texts(css(".bead"))
          == List.filled_by(order.size + 1, done => "{lean_of(hung, order[done..]).abs()}")
        seen.add((flight, verdict))
      }

      fly(edit story)
    }
  }

  // These games meet all three verdicts on each of the four flights.
  expect seen.size == 12
}

// Reads the order from where the rows are on the screen, and checks the rest of the plan against
// it.
fn expect_plan_fits_rows(tab: BrowserTab, hung: [(Elephant, Side)]) {
  order = stops_shown(tab).filter_map(name => Island.from_name(name.lower_ascii()))
  expect order.size == 4
  expect text_of(tab, ".verdict").starts_with(expected_verdict(hung, order, 4))
  for at, island in order {
    expect text_of(tab, ".leg:has(.{island.name}) .bead")
      == "{lean_of(hung, order[at + 1..]).abs()}"
  }
}

// Takes off, and checks the flight against the order and the quote that were on the screen.
fn expect_flight_fits_rows(tab: BrowserTab, take_off: fn()) {
  order = stops_shown(tab)
  quote = text_of(tab, "#quote")
  take_off()
  confirm_if_short(tab, quote)
  wait(500ms)
  for at, name in order {
    expect text_of(tab, ".narration") == "Flying to {name}…" and stops_shown(tab) == order[at..]
    will_tip = tab.count(css(".start .over")) == 1
    wait(3s)
    if will_tip { break }
  }

  expect quote.starts_with("for {text_of(tab, ".purse").cut(' ').0} ")
}

type Ending = key_while_held | click_while_held | drop | escape | tab_away

test "however a stop is moved and let go, the plan and the flight follow the order on the screen" {
  set_time_limit(180s)
  grip = each(Grip.keys, Grip.mouse)
  ending = Ending.all[each(0..5)]
  hung = [(Elephant.magnus, Side.left), (:cecil, :left), (:fortuna, :right), (:lu, :right)]
  tab = open_story(four_stops())
  tab.set_frame_rate(10)
  hold(tab, grip, :fern, :up)
  wait(500ms)
  expect stops_shown(tab) == fern_second
  expect_plan_fits_rows(tab, hung)
  match (ending, grip) {
    (:drop, :keys) => tab.press("space")
    (:drop | :click_while_held, :mouse) => tab.pointer_up()
    (:escape, _) => tab.press("escape")
    (:tab_away, _) => tab.press("tab")
    else => {}
  }

  wait(500ms)
  expect stops_shown(tab) == if ending == :escape { fern_third } else { fern_second }
  expect_plan_fits_rows(tab, hung)
  expect_flight_fits_rows(tab, () => if ending == :click_while_held {
    tab.click("Take off")
  } else {
    tab.press("t")
  })
}
