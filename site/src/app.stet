// Two Talons of Elephants: load a giant bird, and keep her balanced through every delivery.
import ./controls { Controls }
import ./planner { Planner }
import ./scene { Scene }
import ./session
import ./words

view Page() {
  <div class="page">
    <header>
      <h1>"Two Talons " <span>"of Elephants"</span></h1>
      <p class="purse">{words.coins(session.game.coins())}</p>
    </header>
    <main>
      <div class="stage">
        <Scene game={session.game}/>
        <Controls/>
      </div>
      <div class="panels">
        <Planner game={session.game}/>
      </div>
    </main>
  </div>
}
