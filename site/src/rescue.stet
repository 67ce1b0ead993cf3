// Finds the cheapest coaxes that would give a load a balanced order.
import ./herd { Elephant }
import ./load { Load, total_weight }
import ./route { find_safe_route }

// Tries every set of `choices` that the pouch can pay for. Ten elephants make 1,024 sets.
pub fn cheapest_rescue(load: Load, choices: [Elephant], limit: Int, pouch: Int) -> List<Elephant>? {
  first = choices.first() else return if find_safe_route(load, limit) is none { none } else { [] }
  without_first = cheapest_rescue(load, choices[1..], limit, pouch)
  if first.weight > pouch { return without_first }
  rest = cheapest_rescue(load.with_coaxed(first), choices[1..], limit, pouch - first.weight)
    else return without_first
  with_first = [first] + rest
  if without_first is some(others) and total_weight(others) <= total_weight(with_first) {
    return others
  }

  with_first
}
