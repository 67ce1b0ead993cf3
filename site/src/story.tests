import test_tabs { css, open_blank_tab }
import ./game { Phase }
import ./herd { Elephant }
import ./playing { board, fly, poor_order, text_of, with_islands_served }
import ./saves { save_text }

fn first_draws(shuffle: Shuffle, between: [Move]) -> List<Elephant> {
  var story = Story { shuffle }
  for _ in 0..6 {
    story.play(story.next_draw())
    for move in between { story.play(move) }
    story.play(:hang(:left))
  }

  story.replay().load.left
}

fn daily(date: Str) -> Shuffle { :daily(Date.parse(date) else panic("that isn't a date")) }

test "a day's bag gives the same draws, whatever else is pressed, and the next day's differs" {
  draws = first_draws(daily("2027-01-08"), [])
  expect first_draws(daily("2027-01-08"), [:draw(7), :take_off, :move_stop(:fern, 0)]) == draws
  expect first_draws(daily("2027-01-09"), []) != draws
}

// Draws from the shuffle, and hangs an elephant on each of these sides in turn.
fn draw_onto(edit story: Story, sides: [Side]) -> ignorable List<Elephant> {
  var drawn = List<Elephant>()
  for side in sides {
    story.play(story.next_draw())
    if story.replay().phase is :choosing(elephant) { drawn.push(elephant) }
    story.play(:hang(side))
  }

  drawn
}

fn draws_after_splash(sides: [Side]) -> List<Elephant> {
  var story = Story { shuffle: daily("2027-01-08") }
  expect draw_onto(edit story, sides) == [:coco, :connie, :lu, :maximus]
  fly(edit story)
  expect story.replay().bag.size == 32 and story.replay().coins() == 0
  draw_onto(edit story, [Side.left; 10])
}

test "a day's draws after a splash are the same, whichever talons the swimmers hung from" {
  draws = draws_after_splash([:left, :left, :left, :left])
  expect draws.size == 10
  expect draws_after_splash([:right, :left, :left, :left]) == draws
  expect draws_after_splash([:right, :right, :left, :right]) == draws
}

test "a coax changes no later draw, even after a splash" {
  var story = Story { shuffle: daily("2027-01-08") }
  expect draw_onto(edit story, [Side.left; 3]) == [:coco, :connie, :lu]
  story.play(:coax(:coco))
  expect story.replay().load.right == [:coco] and draw_onto(edit story, [:left]) == [:maximus]
  fly(edit story)
  expect draw_onto(edit story, [Side.left; 10]) == draws_after_splash([Side.left; 4])
}

// Boards these in turn, and tips at takeoff, since the first four outweigh any three others.
fn after_tipping(seed: Int, others: [(Elephant, Side)]) -> Story {
  var story = Story { shuffle: :fresh(seed) }
  board(edit story, [:maximus, :colossa, :fortuna, :leviathan], [])
  for (elephant, side) in others {
    if story.replay().bag.has(elephant) { playing.draw(edit story, elephant) }
    story.play(:hang(side))
  }

  fly(edit story)
  story
}

test "the draws after a splash don't depend on how the swimmers boarded" (
  seed: Int,
  others: [(Elephant, Side); 3],
) {
  var mine = after_tipping(seed, others)
  var theirs = after_tipping(seed, others.reversed().map(((one, _)) => (one, Side.left)))
  expect draw_onto(edit mine, [Side.left; 10]) == draw_onto(edit theirs, [Side.right; 10])
}

test "a real draw gives each elephant in the bag about as often, and no other" {
  var story = with_islands_served(each(0, 3))
  board(edit story, [Elephant.lu, :leo, :ludwig][..each(0, 3)], [])
  game = story.replay()
  var drawn = List<Phase>()
  for seed in 0..100 * game.bag.size {
    story.shuffle = :fresh(seed)
    var next = copy game
    apply(edit next, story.next_draw())
    drawn.push(next.phase)
  }

  // A fair draw gives each 100, with a standard deviation of under 10.
  for elephant in Elephant.all {
    times = drawn.count(phase => phase == :choosing(elephant))
    expect if game.bag.has(elephant) { 60 <= times <= 140 } else { times == 0 }
  }
}

test "every draw of a game has a roll of its own" {
  var story = Story { shuffle: daily("2027-01-08") }, rolls = Set<u32>()
  for _ in 0..4 {
    for _ in 0..10 {
      rolls.add(story.next_roll())
      story.play(story.next_draw())
      story.play(:hang(:left))
    }

    fly(edit story)
  }

  expect rolls.size == 40
}

test "no two days in three years share a shuffle" {
  first = Date.parse("2027-01-01") else panic("that isn't a date")
  var rolls = Set<u32>()
  for day in 0..1096 {
    date = first.plus_days(day) else panic("that's too late")
    rolls.add(Story { shuffle: :daily(date) }.next_roll())
  }

  expect rolls.size == 1096
}

test "any list of moves can be saved, read and replayed" (moves: List<Move>) {
  story = Story { shuffle: daily("2027-01-08"), moves }
  expect json.decode<Story>(json.encode(story)).replay() == story.replay()
}

test "only a finished game that beats the record replaces it" {
  // Mo, Mimi and Milo fly alone, for 1 + 2 + 2 coins, and then Mabel tips the bird in the storm.
  // The 12 peanuts sell for 240.
  (flights, before, after) = each((3, 0, 0), (4, 0, 245), (4, 50, 245), (4, 250, 250))
  var story = Story { shuffle: :fresh(1), earlier_best: before }
  for _ in 0..flights {
    story.moves += [:draw(0), :hang(:left), :take_off, :fly_on, :fly_on]
  }

  story.start_over(:fresh(2))
  expect story == Story { shuffle: :fresh(2), earlier_best: after }
}

// A save holds rolls and not elephants, so it depends on the order of the herd and of the bag.
// These tests' values come from earlier versions of the page.
test "a day's bag is the same in every version" {
  expect first_draws(daily("2027-01-08"), []) == [:coco, :connie, :lu, :maximus, :cleo, :leviathan]
}

const first_version_save = """
  \{"shuffle":\{"daily":"2027-01-08"},"earlier_best":0,"moves":[
    \{"draw":1645490793},\{"hang":"left"},\{"draw":784501822},\{"hang":"right"},
    \{"draw":2314404922},\{"hang":"left"},\{"move_stop":["luna",0]},
    "take_off","fly_on","fly_on","fly_on","fly_on",
    \{"draw":876106856},\{"hang":"left"},\{"draw":3861140621},\{"hang":"right"},
    \{"draw":2353360931},\{"hang":"left"}
  ]}
  """

test "a game that the first version saved is still the same game" {
  game = json.decode<Story>(first_version_save).replay()
  expect game.ashore == [:lu, :coco, :connie] and game.coins() == 21
  expect game.load.left == [:maximus, :leviathan] and game.load.right == [:cleo]
  expect game.pouch == 6
}

// Coco hung on the right when she tipped, and the last roll gave Lu by the order of the swimmers.
const save_after_splash = """
  \{"shuffle":\{"daily":"2027-01-08"},"earlier_best":0,"moves":[
    \{"draw":1645490793},\{"hang":"right"},\{"draw":784501822},\{"hang":"left"},
    \{"draw":2314404922},\{"hang":"left"},\{"draw":876106856},\{"hang":"left"},
    "take_off","fly_on","fly_on",
    \{"draw":3861140621},\{"hang":"left"},\{"draw":2353360931},\{"hang":"left"},
    \{"draw":1382934595},\{"hang":"left"},\{"draw":3416400982},\{"hang":"left"},
    \{"draw":3076926517},\{"hang":"left"},\{"draw":495654607},\{"hang":"left"},
    \{"draw":2660612107},\{"hang":"left"}
  ]}
  """

test "an old save opens with those that it drew after a splash" with test_tabs {
  expect json.decode<Story>(save_after_splash).replay().load.left
    == [:fig, :lenny, :leviathan, :colossa, :lottie, :mimi, :lu]
  tab = open_blank_tab()
  save_text(tab, save_after_splash)
  tab.visit("/")
  expect text_of(tab, ".planner h2") == "Flight 2 of 4" and tab.count(css(".hanging.left")) == 7
  expect text_of(tab, ".census") == "25 in the bag · 7 aboard · 0 ashore"
}

test "an old save's further draws are those of any game with the same bag" {
  var saved = json.decode<Story>(save_after_splash)
  var other = Story { shuffle: saved.shuffle }
  draw_onto(edit other, [Side.left; 4])
  fly(edit other)
  board(edit other, [], saved.replay().load.left)
  for _ in 0..3 {
    expect draw_onto(edit saved, [Side.left; 10]) == draw_onto(edit other, [Side.right; 10])
    fly(edit saved)
    fly(edit other)
  }

  expect saved.draws_made() == 34
}

// Maximus got off, and Colossa swam. The version that saved this paid 12 coins for that.
const save_with_swimmer = """
  \{"shuffle":\{"fresh":1},"earlier_best":987,"moves":[
    \{"draw":7},\{"hang":"left"},\{"draw":14},\{"hang":"right"},
    "take_off","fly_on","fly_on","fly_on","fly_on"
  ]}
  """

test "an old save's coins are recounted, and its best score stays" {
  story = json.decode<Story>(save_with_swimmer)
  expect story.replay().ashore == [:maximus] and story.replay().past_flights[0].load.count() == 2
  expect story.replay().coins() == 6 and story.earlier_best == 987 and story.replay().pouch == 3
}

test "a takeoff that would tip needs a yes for that very load and order" {
  seen = poor_order()
  reordered = seen.with_move(:move_stop(:fern, 0))
  (request, leaves) = each(
    (Request.take_off, false),
    (Request.take_off_anyway(reordered.replay()), false),
    (Request.take_off_anyway(seen.with_move(:coax(:mo)).replay()), false),
    (Request.take_off_anyway(seen.replay()), true),
  )
  var story = copy seen
  expect story.answer(request, seen) == if leaves { Reply.taken_up } else { Reply.held_back }
  expect story == if leaves { seen.with_move(:take_off) } else { seen }
}
