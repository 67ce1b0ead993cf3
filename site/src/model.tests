// A plain model of balance, which shares no code with the rules.
import ./herd { Elephant, Island }
import ./load { Side }

// Tries all 24 orders of the islands.
pub fn some_order_is_balanced(hung: [(Elephant, Side)], limit: Int) -> Bool {
  for code in 0..256 {
    order = [code % 4, code / 4 % 4, code / 16 % 4, code / 64].map(at => Island.all[at])
    if Set.of(order).size == 4 and order_is_balanced(hung, order, limit) { return true }
  }

  false
}

// Adds up who is still aboard before each stop.
pub fn order_is_balanced(hung: [(Elephant, Side)], order: [Island], limit: Int) -> Bool {
  for done in 0..order.size {
    if lean_of(hung, order[done..]).abs() > limit { return false }
  }

  true
}

pub fn lean_of(hung: [(Elephant, Side)], ahead: [Island]) -> Int {
  var lean = 0
  for (elephant, side) in hung {
    if not ahead.has(elephant.destination) { continue }
    lean += if side == :left { -elephant.weight } else { elephant.weight }
  }

  lean
}

// Tries every way to hang them, and counts the tonnes that would have changed talons.
pub fn fewest_tonnes_to_move(hung: [(Elephant, Side)], limit: Int) -> Int? {
  var costs = List<Int>()
  for code in 0..1 << hung.size {
    var rehung = List<(Elephant, Side)>(), tonnes = 0
    for at, (elephant, side) in hung {
      new_side = Side.all[(code >> at) & 1]
      rehung.push((elephant, new_side))
      if new_side != side { tonnes += elephant.weight }
    }

    if costs.all(cost => tonnes < cost) and some_order_is_balanced(rehung, limit) {
      costs.push(tonnes)
    }
  }

  costs.min()
}
