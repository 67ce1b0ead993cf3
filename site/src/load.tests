const sample = Load { left: [:maximus, :cub], right: [:mimi, :freda, :loretta] }

expect sample.weight(:left) == 7 and sample.weight(:right) == 10 and sample.lean() == 3
expect Load {}.is_empty() and Load {}.is_balanced(0)

test "a lean of exactly the limit is balanced, on either side" {
  load = each(sample, Load { left: sample.right, right: sample.left })
  expect load.is_balanced(3) and not load.is_balanced(2)
}

test "a stop takes its passengers off both talons" {
  expect sample.bound_for(:mango) == [:maximus, :mimi]
  expect sample.after_stop(:mango) == Load { left: [:cub], right: [:freda, :loretta] }
  expect sample.has_stop(:mango) and not sample.after_stop(:mango).has_stop(:mango)
}
