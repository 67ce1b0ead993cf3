// Two Talons of Elephants: load a giant bird, and keep her balanced through every delivery.
import icons { Icon }
import widgets/toasts { ToastList }
import widgets/tooltips { Tooltips }
import ./controls { Controls }
import ./logbook { Logbook }
import ./planner { Planner }
import ./results { NewGame, Results }
import ./roster { Roster }
import ./scene { Scene }
import ./session
import ./words

view Page() {
  var is_starting_over = false

  <div class="page">
    <header>
      <h1>"Two Talons " <span>"of Elephants"</span></h1>
      <p class="purse">{words.coins(session.game.coins())}</p>
      <button
        class="ghost icon"
        aria-label="New game"
        data-tip="New game"
        on.click={@is_starting_over = true}
      >
        <Icon name={icons.rotate_ccw}/>
      </button>
    </header>
    <main>
      <div class="stage">
        // Each flight fades in afresh, so the islands don't slide all the way back.
        <Scene key={session.game.past_flights.size} game={session.game}/>
        <Controls/>
      </div>
      <div class="panels">
        if session.game.phase == :over {
          <Results game={session.game} story={session.story}/>
        } else {
          <Planner game={session.game}/>
        }
        <Roster game={session.game}/>
        <Logbook game={session.game}/>
      </div>
    </main>
    if @is_starting_over { <NewGame on.close={@is_starting_over = false}/> }
    <ToastList/>
    <Tooltips/>
  </div>
}
