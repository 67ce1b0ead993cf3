// The whole herd, so that a player can see what's left to draw.
import icons { Icon }
import ./art/emblem { Badge }
import ./game { Game }
import ./herd { Elephant, Island }
import ./words

table Place | title: Str {
  bag       | "in the bag"
  aboard    | "aboard"
  ashore    | "ashore"
}

fn place_of(game: Game, elephant: Elephant) -> Place {
  if game.bag.has(elephant) { :bag } else if game.ashore.has(elephant) { :ashore } else { :aboard }
}

pub view Roster(game: Game) {
  <section class="panel" aria-label="The herd">
    <header>
      <h2>"The herd"</h2>
      <small class="census">
        "{game.bag.size} in the bag · {game.load.count()} aboard · {game.ashore.size} ashore"
      </small>
    </header>
    for island in Island.all {
      <div class="family {island.name}">
        <Badge island={island}/>
        for elephant in Elephant.all.filter(elephant => elephant.destination == island) {
          <Token elephant={elephant} place={place_of(game, elephant)}/>
        }
      </div>
    }
  </section>
}

// The tokens come after every control, so Tab doesn't have to pass them during play.
view Token(elephant: Elephant, place: Place) {
  live label = "{words.describe(elephant)}: {place.title}"

  <span class="token {place.name}" role="img" tabindex="0" aria-label={@label} data-tip={@label}>
    "{elephant.weight}"
    if place == :aboard { <Icon name={icons.feather}/> }
    if place == :ashore { <Icon name={icons.check}/> }
  </span>
}
