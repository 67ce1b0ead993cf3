// The last picture: everyone who was delivered, in a pyramid on their new island.
import ./art/elephant { Passenger }
import ./art/islands { Bag, Islet, Trunks }
import ./game { Game }
import ./herd { Elephant, Island }

// The places in a pyramid, in an order that leaves nobody standing on air.
const pyramid = [
  (0, -64), (-100, -64), (100, -64), (-50, -122), (50, -122), (0, -176), (0, -231), (0, -282),
]

pub view Finale(game: Game) {
  if not game.bag.is_empty() {
    <g transform="translate(0 484) rotate(7) scale(0.5)">
      <Trunks count={game.bag.size}/>
      <Bag count={game.bag.size}/>
    </g>
  }
  for index, island in Island.all key island {
    <g class="settlement" transform="translate({index * 194 - 291} 556)">
      <Islet island={island}/>
      <Pyramid elephants={game.ashore.filter(elephant => elephant.destination == island)}/>
    </g>
  }
}

view Pyramid(elephants: [Elephant]) {
  for index, elephant in elephants.sorted_by(elephant => -elephant.weight) key elephant {
    (x, y) = pyramid[index]
    <g transform="scale(0.6) translate({x} {y})">
      <Passenger elephant={elephant} faces_left={x > 0 or index == 6} is_trumpeting={true}/>
    </g>
  }
}
