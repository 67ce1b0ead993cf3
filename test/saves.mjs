// Writes the moves of a saved game, from the names of its elephants.

// A saved draw is a place in the bag, which starts in this order, as site/src/herd.stet has it.
const families = [
  ["Mo", "Mimi", "Milo", "Mabel", "Monty", "Marge", "Magnus", "Maximus"],
  ["Cub", "Coco", "Chip", "Cleo", "Cecil", "Connie", "Cedric", "Colossa"],
  ["Fig", "Fifi", "Finn", "Flora", "Felix", "Freda", "Fergus", "Fortuna"],
  ["Lu", "Lola", "Leo", "Lottie", "Lenny", "Loretta", "Ludwig", "Leviathan"],
];

// A flight with one stop, from takeoff until she's home.
export const flightToOneIsland = ["take_off", "fly_on", "fly_on"];

// First this many islands' passengers are flown, an island at a time, with 13 t on each talon. Then
// `left` and `right` are hung, and `drawn` is left waiting.
export function loaded({ islandsServed = 0, left = [], right = [], drawn }) {
  const bag = families.flat();
  const moves = [];

  function draw(name) {
    const place = bag.indexOf(name);
    if (place < 0) throw new Error(`${name} isn't in the bag`);
    bag.splice(place, 1);
    moves.push({ draw: place });
  }

  function hang(side, names) {
    for (const name of names) {
      draw(name);
      moves.push({ hang: side });
    }
  }

  for (const family of families.slice(0, islandsServed)) {
    hang("left", [family[7], family[5], ...family.slice(0, 2)]);
    hang("right", [...family.slice(2, 5), family[6]]);
    moves.push(...flightToOneIsland);
  }

  hang("left", left);
  hang("right", right);
  if (drawn) draw(drawn);
  return moves;
}

export const eightToNothing = loaded({ left: ["Maximus", "Mimi"] });
