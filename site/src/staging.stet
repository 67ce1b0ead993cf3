// Where everything stands in the picture. The middle is at x = 0, and the top is at y = 0. Only
// resting places are worked out here, and CSS transitions move things between them.
import math { tau }
import ./game { Game }
import ./herd { Elephant }
import ./load { Side }

pub data Point { x: F64, y: F64 }
pub type Pose = drawn | hanging(Side) | ashore | swimming
pub data Figure { key elephant: Elephant, pose: Pose, at: Point }

pub const bird_center = Point { x: 0.0, y: 150.0 }
pub const island_spacing = 2000.0
pub const sea_level = 604.0
const talon_reach = Point { x: 185.0, y: 88.0 }
const bag_mouth = Point { x: -6.0, y: 438.0 }
const beach_level = 520.0
const swimming_level = 566.0

// The bird leans 6 degrees at the limit, whatever the weather, and stops at twice that.
pub fn tilt_degrees(game: Game) -> F64 {
  (6.0 * F64(game.load.lean()) / F64(game.limit())).clamp(-12.0, 12.0)
}

pub fn talon_point(game: Game, side: Side) -> Point {
  angle = tilt_degrees(game) * tau / 360.0
  across = if side == :left { -talon_reach.x } else { talon_reach.x }
  Point {
    x: bird_center.x + across * angle.cos() - talon_reach.y * angle.sin(),
    y: bird_center.y + across * angle.sin() + talon_reach.y * angle.cos(),
  }
}

// Elephants hang in a bunch, like grapes. This gives the size of each row, from the top.
table bunch_rows(count: Int) -> List<Int> {
  0..=2 => [count]
  3..=4 => [2, count - 2]
  5..=6 => [2, 2, count - 4]
  7..=8 => [3, 3, count - 6]
  else  => [3, 3, 2, count - 8]
}

fn place_in_bunch(talon: Point, index: Int, count: Int) -> Point {
  var column = index
  for row, size in bunch_rows(count) {
    if column < size {
      return Point {
        x: talon.x + 102.0 * from_middle(column, size),
        y: talon.y + 52.0 + 72.0 * F64(row),
      }
    }

    column -= size
  }

  panic("a bunch has a place for each of its elephants")
}

fn from_middle(index: Int, count: Int) -> F64 { F64(index) - F64(count - 1) / 2.0 }

// Where the drawn elephant would hang on this side.
pub fn free_place(game: Game, side: Side) -> Point {
  count = game.load.talon(side).size
  place_in_bunch(talon_point(game, side), count, count + 1)
}

// The islands stand in a row, with home at 0. A bird that tips only gets halfway to the next one.
pub fn distance_flown(game: Game) -> F64 {
  onward = match game.phase {
    :flying if game.load.is_balanced(game.limit()) => 1.0
    :flying | :tipped => 0.5
    else => 0.0
  }

  (F64(game.flight.visited().size) + onward) * island_spacing
}

pub fn stop_distance(index: Int) -> F64 { F64(index + 1) * island_spacing }

// They're always in the herd's order, since an element that's reordered loses its transition.
pub fn figures(game: Game) -> List<Figure> {
  var all = hanging(game, :left) + hanging(game, :right) + on_beaches(game)
  if game.phase is :choosing(elephant) {
    all.push(Figure { elephant, pose: :drawn, at: bag_mouth })
  }

  if game.phase == :tipped { all += swimmers(game) }
  all.sorted_by(figure => Int(figure.elephant))
}

fn hanging(game: Game, side: Side) -> List<Figure> {
  bunch = game.load.talon(side)

  // They move over to make room for one that has been drawn.
  count = bunch.size + if game.phase is :choosing(_) { 1 } else { 0 }
  List.filled_by(bunch.size, i => Figure {
    elephant: bunch[i],
    pose: :hanging(side),
    at: place_in_bunch(talon_point(game, side), i, count),
  })
}

fn on_beaches(game: Game) -> List<Figure> {
  var all = List<Figure>()
  for index, island in game.flight.visited() {
    middle = Point { x: stop_distance(index) - distance_flown(game), y: beach_level }
    all += lined_up(game.flight.load.bound_for(island), :ashore, middle)
  }

  all
}

fn swimmers(game: Game) -> List<Figure> {
  fallen = game.flight.load.passengers().filter(elephant => game.bag.has(elephant))
  lined_up(fallen, :swimming, Point { x: 0.0, y: swimming_level })
}

fn lined_up(elephants: [Elephant], pose: Pose, middle: Point) -> List<Figure> {
  width = if pose == :ashore { 470.0 } else { 700.0 }
  spacing = min(104.0, width / F64(elephants.size))
  List.filled_by(elephants.size, i => Figure {
    elephant: elephants[i],
    pose,
    at: Point { ..middle, x: middle.x + spacing * from_middle(i, elephants.size) },
  })
}
