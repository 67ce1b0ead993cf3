// The flight plan: the stops to put in order, what each would do to the balance, and takeoff.
import browser
import icons { Icon }
import extra/sortable
import ./art/emblem { Badge }
import ./flight { flights_in_game }
import ./game { Game }
import ./gauge { Gauge }
import ./help { QuickRules }
import ./herd { Island }
import ./load { total_weight }
import ./plan { Plan, Verdict }
import ./route { Stop }
import ./session
import ./story { Move }
import ./takeoff
import ./words

pub view Planner(game: Game) {
  live plan = Plan(game)

  <section class="panel planner" aria-label="Flight plan">
    <header>
      <h2>"Flight {game.past_flights.size + 1} of {flights_in_game}"</h2>
      <small class="limit">"Talons may differ by up to " <b>"{game.limit()} t"</b></small>
    </header>
    <div>
      for island in game.flight.visited() {
        <Receipt island={island} fares={game.flight.fares_at(island)}/>
      }
      <StartRow game={game}/>
      if not @plan.stops.is_empty() {
        <div id="stops" tabindex="-1">
          // A new key makes the list let go of a held stop, or it would take the keys and the
          // pointer that are meant for a dialog. The tabindex then keeps the focus here.
          <Stops
            key={(session.times_let_go, game.is_away() or takeoff.is_asking)}
            game={game}
            stops={@plan.stops}
          />
        </div>
      } else if game.is_boarding() {
        <QuickRules/>
      }
    </div>
    <footer>
      if @plan.verdict is some(verdict) { <Advice game={game} verdict={verdict}/> }
      <TakeOff game={game} plan={@plan}/>
    </footer>
  </section>
}

view Receipt(island: Island, fares: Int) {
  <div class="leg receipt">
    <Badge island={island}/>
    <span>"{island.title} paid " <b>{words.coins(fares)}</b></span>
  </div>
}

view StartRow(game: Game) {
  <div class="leg start">
    <div class="cargo">
      if game.is_away() {
        <b>"Aboard now"</b>
      } else {
        <b>"At takeoff"</b>
        <small>"{total_weight(game.load.passengers())} t × {game.load.count()} aboard"</small>
      }
    </div>
    <Gauge load={game.load} earlier_lean={game.load.lean()} limit={game.limit()}/>
  </div>
}

view Stops(game: Game, stops: [Stop]) {
  live list = sortable.board(
    [session.saved_route],
    island => island,
    island => island.title,
    on.move: session.play(stop_move(value)),
  )

  task show_held_stop {
    restart on @list.planned, @list.is_pressed

    session.hold_stop(@list.planned.map(stop_move), @list.is_pressed)
  }

  <sortable.Column board={@list} index={0} label="Stops" inert={game.is_away()}>
    view row(island) {
      if stops.first_where(stop => stop.island == island) is some(stop) {
        <StopRow stop={stop} limit={game.limit()}/>
      }
    }
  </sortable.Column>
}

// The list would put a held stop back at a click elsewhere, or at Tab. These listeners are added
// before its own, and capture on the window as those do, so they get to put the stop down first.
task put_down_on_leaving {
  window.on_click(click => put_down_for_click(click), capture: true)
  window.on_keydown(press => if press.key == "Tab" { put_down_for_tab() }, capture: true)
}

fn put_down_for_click(click: browser.Event) {
  target = click.target?.as<browser.Element>() else return
  if target.closest("#stops") is not none { return }

  // If that only brings this tab up to date, the click mustn't play on in a game that's unseen.
  is_in_game = target.closest("main") is not none
  if not session.put_down_stop() and is_in_game { click.stop_propagation() }
}

// The list is drawn afresh, so the stop's handle needs the focus again for Tab to go on from there.
fn put_down_for_tab() {
  at = session.held_at else return
  _ = session.put_down_stop()
  Window.focus_match("#stops button", at)
}

fn stop_move(move: sortable.Move<Island>) -> Move { :move_stop(move.id, move.to.index) }

view StopRow(stop: Stop, limit: Int) {
  <div class="leg" class.unreached={not stop.is_reached}>
    <Badge island={stop.island}/>
    <div class="place">
      <b>{stop.island.title}</b>
      <small>
        if stop.is_reached {
          {stop.arriving.bound_for(stop.island).size.with_noun("gets off", "get off")}
        } else {
          "missed"
        }
      </small>
    </div>
    <Gauge load={stop.leaving} earlier_lean={stop.arriving.lean()} limit={limit}/>
  </div>
}

view Advice(game: Game, verdict: Verdict) {
  live is_safe = verdict == :balanced

  if verdict == :warning {
    <p class="verdict alert danger" role="alert">
      <Icon name={icons.triangle_alert}/>
      <span>
        <b>"Takeoff warning: "</b> "no order of stops stays balanced. {words.remedy(game)}"
      </span>
    </p>
  } else {
    <p class="verdict alert" class.success={@is_safe} class.primary={not @is_safe} role="status">
      <Icon name={if @is_safe { icons.check } else { icons.arrow_up_down }}/>
      if @is_safe {
        "Balanced all the way."
      } else {
        <span>{words.better_order}</span>
        <button class="show-stops" on.click={Window.scroll_into_view("stops")}>"Show stops"</button>
      }
    </p>
  }
}

view TakeOff(game: Game, plan: Plan) {
  live would_tip = plan.swimmers > 0

  <button
    class="take-off"
    class.ready={game.can_take_off() and not @would_tip}
    aria-label="Take off"
    aria-describedby="quote shortfall gathering"
    aria-disabled={not game.can_take_off()}
    on.click={takeoff.press()}
  >
    <Icon name={icons.feather}/>
    <strong>"Take off"</strong>
    <span id="quote">
      if game.is_boarding() and plan.most > 0 {
        most = words.coins(plan.most)
        if @would_tip { "for {plan.fares} of {most}" } else { "for {most}" }
      }
    </span>
    <small id="shortfall">
      if game.is_boarding() and @would_tip { {words.shortfall(plan.delivered, game.load)} }
    </small>
    <small id="gathering">
      if game.would_gather() > 0 { "and gather {words.peanuts(game.would_gather())}" }
    </small>
  </button>
}
