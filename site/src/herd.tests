test "every island's passengers have the same weights" {
  island = each(Island.mango, Island.coral, Island.fern, Island.luna)
  passengers = Elephant.all.filter(elephant => elephant.destination == island)
  expect passengers.map(elephant => elephant.weight) == [1, 2, 2, 3, 3, 4, 5, 6]
}
