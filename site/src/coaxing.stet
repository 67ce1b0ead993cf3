// Choosing an elephant to coax, and seeing what that would do before paying for it.
import widgets/dialog { Dialog }
import ./art/emblem { Badge }
import ./art/peanut { Peanut }
import ./dialogs { until_next_move }
import ./game { Game }
import ./gauge { Gauge }
import ./herd { Elephant }
import ./holding
import ./load { Side }
import ./session
import ./words

live showing = until_next_move()
pub live is_open = @showing.is_open

var picked: Elephant? = none

pub fn open(elephant: Elephant?) {
  if not (session.game.can_take_off() and holding.put_down()) { return }
  @showing.open()
  @picked = elephant
}

pub view CoaxDialog(game: Game) {
  live can_pay = @picked is some(elephant) and game.can_coax(elephant)

  // Left to itself, the browser would give the focus to the list whenever that has to scroll.
  live focused = if @picked is none { game.load.passengers().first() } else { @picked }

  <Dialog aria-label="Coax an elephant across" on.close={@showing.close()}>
    <form on.submit={if @picked is some(elephant) { session.coax(elephant) }}>
      <header>
        <h2>"Coax an elephant"</h2>
        <small>"You have {words.peanuts(game.pouch)}"</small>
      </header>
      <div class="talons">
        for side in Side.all {
          <Talon side={side} elephants={game.load.talon(side)} focused={@focused}/>
        }
      </div>
      <div class="offer" role="status">
        if @picked is some(elephant) {
          <Offer game={game} elephant={elephant}/>
        } else {
          <p class="muted">"Pick one to send to the other talon, for a peanut per tonne."</p>
        }
      </div>
      <footer>
        <button type="button" class="ghost" on.click={@showing.close()}>"Cancel"</button>
        <button class="primary" aria-disabled={not @can_pay}><Peanut/>"Pay and coax"</button>
      </footer>
    </form>
  </Dialog>
}

view Talon(side: Side, elephants: [Elephant], focused: Elephant?) {
  <fieldset>
    <legend>"On the {side.name}"</legend>
    for elephant in elephants {
      <label>
        <input
          type="radio"
          name="elephant"
          aria-label={words.describe(elephant)}
          checked={@picked == elephant}
          autofocus={focused == elephant}
          on.change={@picked = elephant}
        />
        <Badge island={elephant.destination}/>
        <span>{elephant.title}</span>
        <b>"{elephant.weight} t"</b>
      </label>
    }
    if elephants.is_empty() { <small>"Nobody"</small> }
  </fieldset>
}

view Offer(game: Game, elephant: Elephant) {
  live after = game.load.with_coaxed(elephant)

  <p class="price" class.danger={not game.can_coax(elephant)}>
    {words.peanuts_wanted(elephant, game.pouch)}
  </p>
  <p class="afterwards">
    "Afterwards: {@after.weight(:left)} t left, {@after.weight(:right)} t right"
  </p>
  <Gauge load={@after} earlier_lean={game.load.lean()} limit={game.limit()}/>
}
