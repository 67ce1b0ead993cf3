import ./playing { loaded }

expect balance(Load {}, 2) == "Level"
expect balance(Load { left: [:mimi] }, 2) == "2 t heavier on the left"

expect remedy(loaded(Elephant.all[..5], [:cub, :coco, :chip, :cleo, :cecil]).replay())
  == "Deliver as many as you can."

test "the narration counts down to the wave" {
  (aboard, start) =
    each((8, "Draw another"), (9, "There's time for one last"), (10, "Here comes the wave"))
  expect narration(loaded(Elephant.all[..aboard], []).replay()).starts_with(start)
}
