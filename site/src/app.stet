// Two Talons of Elephants: load a giant bird, and keep her balanced through every delivery.
import widgets/tooltips { Tooltips }
import ./controls { Controls }
import ./logbook { Logbook }
import ./planner { Planner }
import ./roster { Roster }
import ./scene { Scene }
import ./session
import ./words

view Page() {
  <div class="page">
    <header>
      <h1>"Two Talons " <span>"of Elephants"</span></h1>
      <p class="purse">{words.coins(session.game.coins())}</p>
    </header>
    <main>
      <div class="stage">
        // Each flight fades in afresh, so the islands don't slide all the way back.
        <Scene key={session.game.past_flights.size} game={session.game}/>
        <Controls/>
      </div>
      <div class="panels">
        <Planner game={session.game}/>
        <Roster game={session.game}/>
        <Logbook game={session.game}/>
      </div>
    </main>
    <Tooltips/>
  </div>
}
