// The elephants, and the islands that they want to reach.

pub table Island | title: Str {
  mango          | "Mango"
  coral          | "Coral"
  fern           | "Fern"
  luna           | "Luna"
}

// Every island has eight passengers, with the same weights, in whole tonnes.
pub table Elephant | title: Str  | weight: Int | destination: Island {
  mo               | "Mo"        | 1           | :mango
  mimi             | "Mimi"      | 2           | :mango
  milo             | "Milo"      | 2           | :mango
  mabel            | "Mabel"     | 3           | :mango
  monty            | "Monty"     | 3           | :mango
  marge            | "Marge"     | 4           | :mango
  magnus           | "Magnus"    | 5           | :mango
  maximus          | "Maximus"   | 6           | :mango
  cub              | "Cub"       | 1           | :coral
  coco             | "Coco"      | 2           | :coral
  chip             | "Chip"      | 2           | :coral
  cleo             | "Cleo"      | 3           | :coral
  cecil            | "Cecil"     | 3           | :coral
  connie           | "Connie"    | 4           | :coral
  cedric           | "Cedric"    | 5           | :coral
  colossa          | "Colossa"   | 6           | :coral
  fig              | "Fig"       | 1           | :fern
  fifi             | "Fifi"      | 2           | :fern
  finn             | "Finn"      | 2           | :fern
  flora            | "Flora"     | 3           | :fern
  felix            | "Felix"     | 3           | :fern
  freda            | "Freda"     | 4           | :fern
  fergus           | "Fergus"    | 5           | :fern
  fortuna          | "Fortuna"   | 6           | :fern
  lu               | "Lu"        | 1           | :luna
  lola             | "Lola"      | 2           | :luna
  leo              | "Leo"       | 2           | :luna
  lottie           | "Lottie"    | 3           | :luna
  lenny            | "Lenny"     | 3           | :luna
  loretta          | "Loretta"   | 4           | :luna
  ludwig           | "Ludwig"    | 5           | :luna
  leviathan        | "Leviathan" | 6           | :luna
}
