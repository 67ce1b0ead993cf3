// The parts of the picture that slide past as the bird flies.
import ./art/islands { Bag, Destination, HomeIsland, Trunks }
import ./art/seascape { GreatWave }
import ./flight { draws_before_wave }
import ./game { Game }
import ./session
import ./staging

pub view Islands(game: Game) {
  live draws = max(game.load.count(), game.flight.load.count())

  <Sliding game={game}>
    <g transform="translate(0 {staging.sea_level})">
      <HomeIsland floods={game.past_flights.size}/>
      for index, island in game.flight.visited() + game.route key island {
        <g transform="translate({staging.stop_distance(index)})"><Destination island={island}/></g>
      }
    </g>
    <GreatWave nearness={F64(@draws) / F64(draws_before_wave)}/>
  </Sliding>
}

// This is apart from the islands so that it can be drawn in front of the elephant in its mouth.
pub view BagOnRock(game: Game) {
  <Sliding game={game}>
    <g
      class="bag"
      class.ready={game.can_draw()}
      transform="translate(0 {staging.sea_level - 20.0})"
      role="presentation"
      on.click={session.draw()}
    >
      if game.phase is not :choosing(_) { <Trunks count={game.bag.size}/> }
      <Bag count={game.bag.size}/>
    </g>
  </Sliding>
}

view Sliding(game: Game, children: view()) {
  <g class="sliding" style.translate="{-staging.distance_flown(game)}px">children()</g>
}
