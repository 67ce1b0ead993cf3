import ./playing { loaded }

expect balance(Load {}, 2) == "Level"
expect balance(Load { left: [:mimi] }, 2) == "2 t heavier on the left"

expect remedy(loaded(Elephant.all[..5], [:cub, :coco, :chip, :cleo, :cecil]).replay())
  == "Deliver as many as you can."

// At 11 t to 6 she would tip at takeoff, so without peanuts they would all have to swim.
expect remedy(loaded([:mimi, :coco, :fifi, :lola, :mo, :cub, :fig], [:milo, :chip, :finn]).replay())
  == "1 peanut could fix it."

test "the narration counts down to the wave" {
  (aboard, start) =
    each((8, "Draw another"), (9, "There's time for one last"), (10, "Here comes the wave"))
  expect narration(loaded(Elephant.all[..aboard], []).replay()).starts_with(start)
}

test rank {
  0    => "Fledgling"
  399  => "Fledgling"
  400  => "Puddle Jumper"
  699  => "Puddle Jumper"
  700  => "Island Hopper"
  949  => "Island Hopper"
  950  => "Jumbo Jet"
  1099 => "Jumbo Jet"
  1100 => "Roc Star"
}
