// Two Talons of Elephants: load a giant bird, and keep her balanced through every delivery.
import icons { Icon }
import widgets/shortcuts
import widgets/toasts { ToastList }
import widgets/tooltips { Tooltips }
import ./art/peanut { Peanut }
import ./coaxing { CoaxDialog }
import ./controls { Controls }
import ./help { Help }
import ./keys
import ./logbook { Logbook }
import ./planner { Planner }
import ./results { NewGame, Results }
import ./roster { Roster }
import ./scene { Scene }
import ./session
import ./sound
import ./speaker { BrowserSpeaker, Speaker }
import ./takeoff { TakeoffDialog }
import ./words

with Speaker = BrowserSpeaker {}

// Only `announce`, which minds Mute, gives the speaker a note.
claim never uses Speaker.start except [sound.announce]

// Only the box that asks can send her on a flight that would tip.
claim never uses session.take_off_anyway except [TakeoffDialog]

view Page() {
  var listener = shortcuts.Listener()

  <div
    class="page"
    on.keydown={if @listener.press(event, keys.commands) is some(shortcut) { keys.run(shortcut) }}
  >
    <TopBar/>
    <main>
      <Stage/>
      <div class="panels">
        if session.game.phase == :over {
          <Results game={session.game} story={session.story}/>
        } else {
          <Planner game={session.game}/>
        }
        <Roster game={session.game}/>
        <Logbook game={session.game}/>
      </div>
    </main>
    if coaxing.is_open { <CoaxDialog game={session.game}/> }
    if takeoff.is_open { <TakeoffDialog game={session.game}/> }
    <ToastList/>
    <Tooltips/>
  </div>
}

view Stage() {
  // On a phone, the takeoff button may be a long way below the bird.
  task show_flight {
    run while session.game.is_away()

    Window.scroll_into_view("stage")
  }

  <div class="stage" id="stage">
    <div class="picture">
      // Each flight fades in afresh, so the islands don't slide all the way back.
      <Scene key={session.game.past_flights.size} game={session.game}/>
      if session.game.phase != :over { <p class="bag-name">{words.bag_in_play(session.story)}</p> }
    </div>
    <Controls/>
  </div>
}

view TopBar() {
  var shows_help = false
  var is_starting_over = false

  <header>
    <h1>"Two Talons " <span>"of Elephants"</span></h1>
    <p class="purse">{words.coins(session.game.coins())}</p>
    <p class="pouch" role="img" aria-label="{words.peanuts(session.game.pouch)} in the pouch">
      <Peanut/>"{session.game.pouch}"
    </p>
    <Tool label="How to play" on.click={@shows_help = true}><Icon name={icons.book_open}/></Tool>
    <Tool label={if sound.is_muted { "Unmute" } else { "Mute" }} on.click={sound.toggle()}>
      <Icon name={if sound.is_muted { icons.volume_x } else { icons.volume_2 }}/>
    </Tool>
    <Tool label="New game" on.click={@is_starting_over = true}>
      <Icon name={icons.rotate_ccw}/>
    </Tool>
  </header>
  if @shows_help { <Help on.close={@shows_help = false}/> }
  if @is_starting_over { <NewGame on.close={@is_starting_over = false}/> }
}

view Tool(label: Str, children: view(), ...button) {
  <button class="ghost icon" aria-label={label} data-tip={label} ...>children()</button>
}
