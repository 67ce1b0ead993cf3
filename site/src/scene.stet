// The picture of the game. Clicking it is a shortcut for the buttons below it.
import ./art/bird { Bird, Mood }
import ./art/elephant { Passenger }
import ./art/seascape { Backdrop, Foreground, Splash }
import ./coaxing
import ./finale { Finale }
import ./flight { Weather }
import ./game { Game }
import ./load { Side }
import ./session
import ./staging { Figure, Point }
import ./world { BagOnRock, Islands }

pub view Scene(game: Game) {
  // The storm clears for the last picture.
  live weather = if game.phase == :over { Weather.gusts } else { game.weather() }

  // The sky above y = 0 is room for her raised wing, at her steepest lean.
  <svg
    class="scene {@weather.name}"
    class.away={game.is_away()}
    class.gliding={game.phase == :flying}
    viewBox="-390 -80 780 720"
    preserveAspectRatio="xMidYMax meet"
    role="img"
    aria-label="The bird carries {game.load.weight(:left)} t on the left and {game.load.weight(:right)} t on the right."
  >
    <Backdrop weather={@weather}/>
    if game.phase == :over {
      <LoadedBird game={game}/>
      <Finale game={game}/>
    } else {
      <Islands game={game}/>
      <LoadedBird game={game}/>
      <BagOnRock game={game}/>
    }
    <Foreground weather={@weather}/>
    <Markers game={game}/>
  </svg>
}

view LoadedBird(game: Game) {
  live figures = staging.figures(game)

  for figure in @figures {
    if figure.pose is :hanging(side) {
      <Rope from={staging.talon_point(game, side)} to={figure.at}/>
    }
  }
  <g transform="translate({staging.bird_center.x} {staging.bird_center.y})">
    <g
      class="tilt"
      class.tumbling={game.phase == :tipped}
      style.rotate="{staging.tilt_degrees(game)}deg"
    >
      <Bird mood={mood(game)}/>
    </g>
  </g>
  for figure in @figures { <Actor figure={figure} can_pick={game.can_take_off()}/> }
}

view Markers(game: Game) {
  if game.phase is :landed(island) {
    <text class="payout" y="420">"+{game.flight.fares_at(island)}"</text>
  }
  for side in Side.all {
    <TalonTag game={game} side={side}/>
    if game.phase is :choosing(_) {
      <FreePlace at={staging.free_place(game, side)} side={side}/>
    }
  }
}

fn mood(game: Game) -> Mood {
  if game.phase == :tipped or not game.load.is_balanced(game.limit()) { return :alarmed }
  if game.needs_warning() { :worried } else { :calm }
}

// It's a line of length 1 that's turned and stretched, since a line's ends can't have a transition.
view Rope(from: Point, to: Point) {
  live across = to.x - from.x
  live down = to.y - from.y

  <path
    class="rope"
    d="M0 0H1"
    style.translate="{from.x}px {from.y}px"
    style.rotate="{@down.atan2(@across)}rad"
    style.scale="{@across.hypot(@down)} 1"
  />
}

view Actor(figure: Figure, can_pick: Bool) {
  <g
    class="actor {pose_class(figure.pose)}"
    class.pickable={can_pick}
    style.translate="{figure.at.x}px {figure.at.y}px"
    role="presentation"
    on.click={coaxing.open(figure.elephant)}
  >
    // Each starts its swing at a different moment, so that they don't move in step.
    <g class="body" style.--offset="{Int(figure.elephant) * -370}ms">
      <Passenger
        elephant={figure.elephant}
        faces_left={figure.pose is :hanging(:left) | :swimming}
        is_trumpeting={figure.pose is not :hanging(_)}
      />
    </g>
    if figure.pose == :swimming { <Splash/> }
  </g>
}

table pose_class(pose: staging.Pose) -> Literal {
  :drawn           => "drawn"
  :hanging(:left)  => "hanging left"
  :hanging(:right) => "hanging right"
  :ashore          => "ashore"
  :swimming        => "swimming"
}

view TalonTag(game: Game, side: Side) {
  live talon = staging.talon_point(game, side)
  live outward = if side == :left { -62.0 } else { 62.0 }

  if not game.load.is_empty() {
    <g class="tag" style.translate="{@talon.x + @outward}px {@talon.y}px">
      <rect x="-35" y="-18" width="70" height="36" rx="18"/>
      <text y="8">"{game.load.weight(side)} t"</text>
    </g>
  }
}

view FreePlace(at: Point, side: Side) {
  <g
    class="free-place {side.name}"
    transform="translate({at.x} {at.y + 30.0})"
    role="presentation"
    on.click={session.hang(side)}
  >
    <circle r="34"/>
    <path d="M-12 0H12M0 -12V12"/>
  </g>
}
