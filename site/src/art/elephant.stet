import ../herd { Elephant }
import ./emblem { Emblem }

// The origin is the ring on its back, which it hangs by. Its blanket shows its weight and island.
pub view Passenger(elephant: Elephant, faces_left: Bool, is_trumpeting: Bool) {
  live trunk = if is_trumpeting {
    "M44 30Q62 36 61 18Q60 8 65 2"
  } else {
    "M44 27Q55 32 53 46Q52 56 60 54"
  }

  <g
    class="elephant {elephant.destination.name}"
    transform="scale({0.7 + 0.07 * F64(elephant.weight)})"
  >
    <g transform="scale({if faces_left { -1 } else { 1 }} 1)">
      <path class="line" d="M-31 26Q-40 30 -39 43m-3 3l3 -4l2 5"/>
      <path class="far" d="M-13 44V62q6 4 12 0V44ZM20 40V62q6 4 12 0V40Z"/>
      <path
        class="hide"
        d="M-33 30C-33 -4 33 -4 33 28Q32 42 23 50V65q-8 4 -16 0V54H-12V65q-8 4 -16 0V46Q-33 39 -33 30Z"
      />
      <path class="toes" d="M-23 64h.1m5 0h.1M13 64h.1m5 0h.1"/>
      <path class="trunk-edge" d={@trunk}/>
      <circle class="hide" cx="34" cy="22" r="18"/>
      <path class="trunk" d={@trunk}/>
      if elephant.weight >= 4 { <path class="tusk" d="M36 36Q38 48 48 47Q42 43 42 36Z"/> }
      <path class="far" d="M31 9C19 -3 8 9 13 27C16 43 30 40 31 28"/>
      <ellipse class="blush" cx="22" cy="21" rx="5" ry="10"/>
      <circle class="eye" cx="41" cy="19" r="2.6"/>
    </g>
    <g class="markings" transform="translate({if faces_left { 6 } else { -6 }})">
      <path class="blanket" d="M-17 7Q0 -1 17 7V46Q0 54 -17 46Z"/>
      <text y="29">"{elephant.weight}"</text>
      <g transform="translate(0 40) scale(0.7)"><Emblem island={elephant.destination}/></g>
    </g>
    <circle class="ring" r="4"/>
  </g>
}
