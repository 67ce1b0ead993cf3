// The rules, in short and in full.
import widgets/dialog { Dialog }
import widgets/shortcuts
import ./flight { draws_before_wave }
import ./game { coins_for_herd, coins_per_peanut, most_peanuts_gathered, peanuts_at_start }
import ./keys

pub view QuickRules() {
  <ol class="quick-rules">
    <li><b>"Draw "</b> "elephants, and hang each from a talon. Bigger loads pay more."</li>
    <li><b>"Order the stops "</b> "so that the bird stays in the green as passengers get off."</li>
    <li><b>"Coax "</b> "an elephant across if you're stuck, for a peanut per tonne."</li>
    <li>
      <b>"Take off "</b> "when you dare. If she tips, the rest swim home for free."
    </li>
  </ol>
}

pub view Help(on.close) {
  <Dialog aria-label="The rules" on.close={on.close()}>
    <h2 tabindex="-1" autofocus>"The rules"</h2>
    <ul class="rules">
      <li>
        <b>"Every elephant that you draw has to board. "</b>
        "Stop whenever you like. After {draws_before_wave} draws a wave comes, and you must go."
      </li>
      <li>
        <b>"The talons must stay close in weight, "</b>
        "at takeoff and after every stop. The limit tightens as the weather worsens."
      </li>
      <li>
        <b>"You choose the order of the stops. "</b>
        "Drag them, or press a stop's handle, use the arrow keys and press it again. The takeoff warning means that no order works."
      </li>
      <li>
        <b>"Fares are tonnes delivered × elephants delivered. "</b>
        "A 5 t elephant pays 10 coins if its flight delivers two, and 45 if it delivers nine. Each stop pays as she lands."
      </li>
      <li>
        <b>"If the bird tips, "</b>
        "everyone still aboard swims back to the bag. Swimmers don't pay, or raise the fares. You keep what you've earned, but you only get four flights."
      </li>
      <li>
        <b>"She asks before a flight that would tip. "</b>
        "A box says how many would swim and what you'd be paid. Stay costs nothing, and only Take off anyway sends her."
      </li>
      <li>
        <b>"Peanuts coax an elephant to the other talon, "</b>
        "at one per tonne, whenever you could take off. Press Coax or the elephant, to see the price before you pay. If you have enough to fix a warning, it says how few would do."
      </li>
      <li>
        <b>"Leave early to gather peanuts. "</b>
        "You start with {peanuts_at_start}. A flight that delivers everyone brings home one for each unused draw, {most_peanuts_gathered} at most. The fourth flight gathers none."
      </li>
      <li>
        <b>"At the end, "</b>
        "each peanut left sells for {coins_per_peanut} coins, and having all 32 elephants ashore adds {coins_for_herd}."
      </li>
    </ul>
    <p>
      "Try splitting each island's passengers between the talons, so that their stop hardly rocks her."
    </p>
    <shortcuts.Sheet class="wide-only" commands={keys.commands}/>
    <footer class="row">
      <button class="primary" on.click={on.close()}>"Back to the bird"</button>
    </footer>
  </Dialog>
}
