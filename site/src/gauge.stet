// A strip that shows how far a load leans, between the weights of its two talons.
import ./load { Load }
import ./words

const units_per_tonne = 10
const most_tonnes_shown = 8

fn position(lean: Int) -> Int {
  lean.clamp(-most_tonnes_shown, most_tonnes_shown) * units_per_tonne
}

// A line runs from `earlier_lean` to the bead, which shows how far a stop swings the bird.
pub view Gauge(load: Load, earlier_lean: Int, limit: Int) {
  // The band ends halfway between the last lean that's safe and the first that isn't.
  live band = limit * units_per_tonne + units_per_tonne / 2

  <div class="gauge" class.over={not load.is_balanced(limit)}>
    <span class="tonnes">"{load.weight(:left)}"</span>
    <svg viewBox="-92 -13 184 26" role="img" aria-label={words.balance(load, limit)}>
      <rect class="track" x="-90" y="-3" width="180" height="6" rx="3"/>
      <rect class="band" x={-@band} y="-12" width={2 * @band} height="24" rx="6"/>
      <path class="middle" d="M0 -12V12"/>
      <line class="swing" x1={position(earlier_lean)} x2={position(load.lean())}/>
      <g class="bead" style.translate="{position(load.lean())}px">
        <circle r="9"/>
        <text y="4">"{load.lean().abs()}"</text>
      </g>
    </svg>
    <span class="tonnes">"{load.weight(:right)}"</span>
  </div>
}
