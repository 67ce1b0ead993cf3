// The flight plan: the stops to put in order, what each would do to the balance, and the verdict.
import icons { Icon }
import ./art/emblem { Badge }
import ./flight { flights_in_game }
import ./game { Game }
import ./gauge { Gauge }
import ./help { QuickRules }
import ./herd { Island }
import ./holding { Stops }
import ./load { total_weight }
import ./plan { Plan, Verdict }
import ./route { Stop }
import ./takeoff { TakeOff }
import ./words

pub view Planner(game: Game) {
  live plan = Plan(game)

  <section class="panel planner" aria-label="Flight plan">
    <header>
      <h2>"Flight {game.past_flights.size + 1} of {flights_in_game}"</h2>
      <small class="limit">"Talons may differ by up to " <b>"{game.limit()} t"</b></small>
    </header>
    <div>
      for island in game.flight.visited() {
        <Receipt island={island} fares={game.flight.fares_at(island)}/>
      }
      <StartRow game={game}/>
      if not @plan.stops.is_empty() {
        <Stops>
          view row(island) {
            if @plan.stops.first_where(stop => stop.island == island) is some(stop) {
              <StopRow stop={stop} limit={game.limit()}/>
            }
          }
        </Stops>
      } else if game.is_boarding() {
        <QuickRules/>
      }
    </div>
    <footer>
      if @plan.verdict is some(verdict) { <Advice game={game} verdict={verdict}/> }
      <TakeOff game={game} plan={@plan}/>
    </footer>
  </section>
}

view Receipt(island: Island, fares: Int) {
  <div class="leg receipt">
    <Badge island={island}/>
    <span>"{island.title} paid " <b>{words.coins(fares)}</b></span>
  </div>
}

view StartRow(game: Game) {
  <div class="leg start">
    <div class="cargo">
      if game.is_away() {
        <b>"Aboard now"</b>
      } else {
        <b>"At takeoff"</b>
        <small>"{total_weight(game.load.passengers())} t × {game.load.count()} aboard"</small>
      }
    </div>
    <Gauge load={game.load} earlier_lean={game.load.lean()} limit={game.limit()}/>
  </div>
}

view StopRow(stop: Stop, limit: Int) {
  <div class="leg" class.unreached={not stop.is_reached}>
    <Badge island={stop.island}/>
    <div class="place">
      <b>{stop.island.title}</b>
      <small>
        if stop.is_reached {
          {stop.arriving.bound_for(stop.island).size.with_noun("gets off", "get off")}
        } else {
          "missed"
        }
      </small>
    </div>
    <Gauge load={stop.leaving} earlier_lean={stop.arriving.lean()} limit={limit}/>
  </div>
}

view Advice(game: Game, verdict: Verdict) {
  live is_safe = verdict == :balanced

  if verdict == :warning {
    <p class="verdict alert danger" role="alert">
      <Icon name={icons.triangle_alert}/>
      <span><b>"{words.warning_title}: "</b> {words.warning(game)}</span>
    </p>
  } else {
    <p class="verdict alert" class.success={@is_safe} class.primary={not @is_safe} role="status">
      <Icon name={if @is_safe { icons.check } else { icons.arrow_up_down }}/>
      if @is_safe {
        "Balanced all the way."
      } else {
        <span>{words.better_order}</span>
        <button class="show-stops" on.click={Window.scroll_into_view("stops")}>"Show stops"</button>
      }
    </p>
  }
}
