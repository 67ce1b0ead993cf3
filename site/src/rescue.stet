// Finds the cheapest coaxes that would give a load a balanced order.
import ./herd { Elephant, Island }
import ./load { Load, total_weight }
import ./route { find_safe_route, is_safe_route }

// This says what a rescue is: coaxes that the pouch can pay for, after which some order of the
// stops stays balanced. They may come in any order, and may move an elephant more than once.
pub spec fn is_rescue(
  coaxes: [Elephant],
  load: Load,
  choices: [Elephant],
  limit: Int,
  pouch: Int,
) -> Bool {
  require load.count() <= Elephant.all.size

  (every one in coaxes { choices.has(one) })
    and price(coaxes) <= pouch
    and has_safe_route(after_coaxes(load, coaxes), limit)
}

pub spec fn price(coaxes: [Elephant]) -> Int { coaxes.sum(elephant => elephant.weight) }

spec fn has_safe_route(load: Load, limit: Int) -> Bool {
  any route: List<Island> { is_safe_route(load, route, limit) }
}

pub spec fn after_coaxes(load: Load, coaxes: [Elephant]) -> Load {
  require load.count() <= Elephant.all.size

  first = coaxes.first() else return load
  after_coaxes(load.with_coaxed(first), coaxes[1..])
}

// Tries every set of `choices` that the pouch can pay for. Ten elephants make 1,024 sets.
pub fn cheapest_rescue(load: Load, choices: [Elephant], limit: Int, pouch: Int) -> List<Elephant>? {
  require pouch >= 0 and load.count() <= Elephant.all.size
  decreases choices.size
  claim if result is some(found) { is_rescue(found, load, choices, limit, pouch) }
  claim every coaxes: List<Elephant> {
    if is_rescue(coaxes, load, choices, limit, pouch) {
      result is some(found) and price(found) <= price(coaxes)
    }
  }

  first = choices.first() else return if find_safe_route(load, limit) is none { none } else { [] }
  prove every coaxes: List<Elephant> {
    if is_rescue(coaxes, load, choices, limit, pouch) {
      is_covered(coaxes, load, choices, limit, pouch)
    }
  } by {
    every_rescue_is_covered(coaxes, load, choices, limit, pouch)
  }

  without_first = cheapest_rescue(load, choices[1..], limit, pouch)
  if first.weight > pouch { return without_first }
  rest = cheapest_rescue(load.with_coaxed(first), choices[1..], limit, pouch - first.weight)
    else return without_first
  with_first = [first] + rest
  if without_first is some(others) and total_weight(others) <= total_weight(with_first) {
    return others
  }

  with_first
}

// The search tries a rescue that costs no more than this one, and moves the first choice once or
// not at all.
spec fn is_covered(
  coaxes: [Elephant],
  load: Load,
  choices: [Elephant],
  limit: Int,
  pouch: Int,
) -> Bool {
  require load.count() <= Elephant.all.size

  first = choices.first() else return true
  others = coaxes.filter(one => one != first)
  if coaxes.count_of(first) % 2 == 0 {
    price(others) <= price(coaxes) and is_rescue(others, load, choices[1..], limit, pouch)
  } else {
    first.weight + price(others) <= price(coaxes)
      and is_rescue(others, load.with_coaxed(first), choices[1..], limit, pouch - first.weight)
  }
}

proof fn every_rescue_is_covered(
  coaxes: [Elephant],
  load: Load,
  choices: [Elephant],
  limit: Int,
  pouch: Int,
) {
  require choices.size > 0 and load.count() <= Elephant.all.size
  claim if is_rescue(coaxes, load, choices, limit, pouch) {
    is_covered(coaxes, load, choices, limit, pouch)
  }

  first = choices[0]
  others = coaxes.filter(one => one != first)
  start = if coaxes.count_of(first) % 2 == 0 { load } else { load.with_coaxed(first) }
  price_without(coaxes, first)
  two_coaxes_cancel(load, coaxes)
  two_coaxes_cancel(start, others)
  safe_alike(after_coaxes(load, coaxes), after_coaxes(start, others), limit)
}

proof fn price_without(coaxes: [Elephant], left_out: Elephant) {
  claim price(coaxes.filter(one => one != left_out))
      + (if coaxes.has(left_out) { left_out.weight } else { 0 })
    <= price(coaxes)

  if coaxes.size > 0 { price_without(coaxes[..coaxes.size - 1], left_out) }
}

proof fn two_coaxes_cancel(load: Load, coaxes: [Elephant]) {
  require load.count() <= Elephant.all.size

  spec after = after_coaxes(load, coaxes)
  claim every one: Elephant {
    if coaxes.count_of(one) % 2 == 0 {
      after.left.count_of(one) == load.left.count_of(one)
        and after.right.count_of(one) == load.right.count_of(one)
    } else {
      after.left.count_of(one) == load.right.count_of(one)
        and after.right.count_of(one) == load.left.count_of(one)
    }
  }

  if coaxes.size > 0 { two_coaxes_cancel(load.with_coaxed(coaxes[0]), coaxes[1..]) }
}

// It doesn't matter in what order the elephants hang on a talon.
proof fn safe_alike(one: Load, other: Load, limit: Int) {
  require is_permutation(one.left, other.left) and is_permutation(one.right, other.right)
  claim has_safe_route(one, limit) == has_safe_route(other, limit)

  prove every route: List<Island> {
    is_safe_route(one, route, limit) == is_safe_route(other, route, limit)
  } by {
    route_is_safe_alike(one, other, route, limit)
  }
}

proof fn route_is_safe_alike(one: Load, other: Load, route: [Island], limit: Int) {
  require is_permutation(one.left, other.left) and is_permutation(one.right, other.right)
  claim is_safe_route(one, route, limit) == is_safe_route(other, route, limit)

  if route.size > 0 {
    route_is_safe_alike(one.after_stop(route[0]), other.after_stop(route[0]), route[1..], limit)
  }
}
