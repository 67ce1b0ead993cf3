fn rescue(left: List<Elephant>, right: List<Elephant>, pouch: Int) -> List<Elephant>? {
  cheapest_rescue(Load { left, right }, left + right, 2, pouch)
}

test "two light elephants are chosen over a heavier one, and only if the pouch can pay for both" {
  expect rescue([:magnus, :mimi, :mo], [], 12) == [:mimi, :mo]
  expect rescue([:magnus, :mimi, :mo], [], 3) == [:mimi, :mo]
  expect rescue([:magnus, :mimi, :mo], [], 2) is none
}

test "a rescue may take one from each talon" {
  expect rescue([:magnus, :marge], [:cedric, :cleo], 12) == [:marge, :cleo]
}
