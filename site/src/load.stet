// What hangs from the bird's two talons.
import ./herd { Elephant, Island }

pub type Side = left | right

// No total is stored, so a talon's weight can't drift from the elephants that hang there.
pub data Load { left: List<Elephant> = [], right: List<Elephant> = [] }

pub fn total_weight(elephants: [Elephant]) -> Int {
  claim elephants.size <= result <= 6 * elephants.size
  claim never panics

  elephants.sum(elephant => elephant.weight)
}

pub fn Load.talon(self, side: Side) -> [Elephant] {
  if side == :left { @left } else { @right }
}

pub fn Load.weight(self, side: Side) -> Int {
  claim if side == :left { result == @left.sum(elephant => elephant.weight) }
  claim if side == :right { result == @right.sum(elephant => elephant.weight) }

  total_weight(@talon(side))
}

// How much heavier the right talon is. It's negative when the bird leans left.
pub fn Load.lean(self) -> Int { @weight(:right) - @weight(:left) }

pub fn Load.is_balanced(self, limit: Int) -> Bool {
  claim result
    == (@weight(:left) <= @weight(:right) + limit and @weight(:right) <= @weight(:left) + limit)

  @lean().abs() <= limit
}

pub fn Load.passengers(self) -> List<Elephant> { @left + @right }

pub fn Load.has(self, elephant: Elephant) -> Bool { @left.has(elephant) or @right.has(elephant) }

pub fn Load.count(self) -> Int {
  claim result == (@left + @right).size

  @left.size + @right.size
}

pub fn Load.is_empty(self) -> Bool {
  claim result == (@count() == 0)

  @left.is_empty() and @right.is_empty()
}

pub fn Load.bound_for(self, island: Island) -> List<Elephant> {
  claim every one: Elephant {
    result.has(one) == ((@left.has(one) or @right.has(one)) and one.destination == island)
  }

  @passengers().filter(elephant => elephant.destination == island)
}

pub fn Load.has_stop(self, island: Island) -> Bool {
  claim result == any one in @left + @right { one.destination == island }

  @left.any(elephant => elephant.destination == island)
    or @right.any(elephant => elephant.destination == island)
}

pub spec fn Load.count_of(self, elephant: Elephant) -> Int {
  @left.count_of(elephant) + @right.count_of(elephant)
}

pub fn Load.hang(edit self, elephant: Elephant, side: Side) {
  if side == :left { @left.push(elephant) } else { @right.push(elephant) }
}

pub fn Load.with_hung(self, elephant: Elephant, side: Side) -> Load {
  claim if side == :left { result.left == @left + [elephant] and result.right == @right }
  claim if side == :right { result.right == @right + [elephant] and result.left == @left }

  var heavier = self
  heavier.hang(elephant, side)
  heavier
}

// This elephant has crossed to the other talon, where it hangs last.
pub fn Load.with_coaxed(self, elephant: Elephant) -> Load {
  require @count() <= Elephant.all.size
  claim never panics
  claim every one: Elephant {
    if one == elephant {
      result.left.count_of(one) == @right.count_of(one)
        and result.right.count_of(one) == @left.count_of(one)
    } else {
      result.left.count_of(one) == @left.count_of(one)
        and result.right.count_of(one) == @right.count_of(one)
    }
  }

  claim result.count() == @count()

  proof coax_splits_talon(@left, elephant)
  proof coax_splits_talon(@right, elephant)
  Load {
    left: @left.filter(one => one != elephant) + @right.filter(one => one == elephant),
    right: @right.filter(one => one != elephant) + @left.filter(one => one == elephant),
  }
}

proof fn coax_splits_talon(talon: [Elephant], elephant: Elephant) {
  claim talon.size
    == talon.filter(one => one == elephant).size + talon.filter(one => one != elephant).size

  if talon.size > 0 { coax_splits_talon(talon[..talon.size - 1], elephant) }
}

// What's left once everyone for this island has got off.
pub fn Load.after_stop(self, island: Island) -> Load {
  claim every one: Elephant {
    result.left.has(one) == (@left.has(one) and one.destination != island)
      and result.right.has(one) == (@right.has(one) and one.destination != island)
  }

  Load {
    left: @left.filter(elephant => elephant.destination != island),
    right: @right.filter(elephant => elephant.destination != island),
  }
}

// At a stop, each elephant either gets off or stays on.
pub proof fn stop_splits_load(load: Load, island: Island) {
  claim load.bound_for(island).size + load.after_stop(island).count() == load.count()
  claim every one: Elephant {
    load.bound_for(island).count_of(one) + load.after_stop(island).count_of(one)
      == load.count_of(one)
  }

  stop_splits_talon(load.left, island)
  stop_splits_talon(load.right, island)
}

proof fn stop_splits_talon(talon: [Elephant], island: Island) {
  claim talon.size
    == talon.filter(elephant => elephant.destination == island).size
      + talon.filter(elephant => elephant.destination != island).size

  if talon.size > 0 { stop_splits_talon(talon[..talon.size - 1], island) }
}
