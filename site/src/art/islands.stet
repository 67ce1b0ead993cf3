// The islands and the bag. Each has its origin at the middle of its base.
import ../herd { Island }
import ./emblem { Emblem }

const beach = "M-330 20Q-270 -52 0 -54Q270 -52 330 20Z"

// The village sinks with each flight, until there's only the rock that the bag stands on.
pub view HomeIsland(floods: Int) {
  <g class="land" transform="translate(0 {floods * 22})">
    <g transform="translate(-255 -14)"><Palm/></g>
    <path class="sand" d={beach}/>
    <g transform="translate(-165 -34)"><Hut/></g>
    <g transform="translate(165 -36) scale(0.75)"><Hut/></g>
  </g>
  <path class="land rock" d="M-125 14L-100 -18L-62 -32H70L104 -16L125 14Z"/>
}

pub view Bag(count: Int) {
  <g class="land">
    <path class="sack" d="M-42 -72C-92 -40 -88 2 -44 2H44C88 2 92 -40 42 -72Z"/>
    <path
      class="sack"
      d="M-40 -72L-60 -98Q-44 -88 -30 -96Q-16 -86 0 -94Q16 -86 30 -96Q44 -88 60 -98L40 -72Z"
    />
    <rect class="thatch" x="-46" y="-77" width="92" height="9" rx="4.5"/>
    <text class="bag-count" y="-28">"{count}"</text>
    <text class="caption" y="-9">"in the bag"</text>
  </g>
}

// Trunks that wave from the bag's mouth.
pub view Trunks(count: Int) {
  for i in 0..min(count, 3) {
    <g transform="translate({[0, -26, 26][i]} {[-84, -76, -72][i]}) scale({[1, -1, 1][i]} 1)">
      <g class="waving" style.animation-delay="{i * -500}ms">
        <path class="trunk-edge" d="M0 0C8 -22 -12 -44 12 -48"/>
        <path class="trunk" d="M0 0C8 -22 -12 -44 12 -48"/>
      </g>
    </g>
  }
}

pub view Destination(island: Island) {
  <g class="land destination {island.name}">
    <path class="hill" d="M-220 -20C-170 -130 -110 -120 -70 -96C-20 -160 130 -170 220 -20Z"/>
    <g transform="translate(-235 -18)"><Landmark island={island}/></g>
    <g transform="translate(245 -14) scale(-0.8 0.8)">
      if island == :luna { <Palm/> } else { <Landmark island={island}/> }
    </g>
    <path class="sand" d={beach}/>
    <path class="wood" d="M-5 -50V-130H5V-50Z"/>
    <rect class="painted" x="-72" y="-160" width="144" height="42" rx="9"/>
    <g class="emblem" transform="translate(-48 -139) scale(1.3)"><Emblem island={island}/></g>
    <text class="sign" x="16" y="-130">{island.title}</text>
  </g>
}

pub view Islet(island: Island) {
  <g class="land {island.name}">
    <path class="hill" d="M-90 64Q-92 0 -72 0H72Q92 0 90 64Z"/>
    <text class="sign" y="32">{island.title}</text>
  </g>
}

view Landmark(island: Island) {
  match island {
    :mango => {
      <path class="wood" d="M-12 10L-7 -70H7L12 10Z"/>
      <path class="leaves" d="M-40 -60a30 30 0 0 1 -8 -56a50 44 0 0 1 96 0a30 30 0 0 1 -8 56Z"/>
      for (x, y) in [(-36, -84), (-10, -124), (6, -80), (34, -106)] key x {
        <ellipse class="painted" cx={x} cy={y} rx="8" ry="11"/>
      }
    }
    :coral => {
      branches = "M0 10V-80l-20 -38M0 -80l20 -44M0 -20l-42 -40l-6 -34m6 34l-32 -6M0 -24l40 -36l10 -36m-10 36l30 -2"
      <path class="branch-edge" d={branches}/>
      <path class="branch" d={branches}/>
    }
    :fern => {
      for angle in [-48, 48, -22, 22, 0] {
        <path
          class="painted"
          transform="rotate({angle})"
          d="M0 10L-20 -50l10 4L-21 -80l12 5L-16 -108l9 5L0 -140L7 -103l9 -5L9 -75l12 -5L10 -46l10 -4Z"
        />
      }
    }
    :luna => {
      <path class="wall" d="M-28 10L-17 -120H17L28 10Z"/>
      <path class="thatch" d="M-13 -120v-24h26v24Z"/>
      <path
        class="painted"
        d="M-25 -25l2 -25h46l2 25ZM-21 -75l2 -25h38l2 25ZM-22 -144L0 -166L22 -144Z"
      />
    }
  }
}

view Palm() {
  <path class="wood" d="M-8 10Q-4 -60 -28 -112H-18Q10 -60 10 10Z"/>
  for angle in [-170, -125, -70, -20, 25] {
    <path
      class="leaves"
      transform="translate(-23 -112) rotate({angle})"
      d="M0 0Q34 -24 66 6Q32 12 0 0Z"
    />
  }
}

view Hut() {
  <path class="wall" d="M-28 0V-36H28V0Z"/>
  <path class="wood" d="M-9 0V-16a9 9 0 0 1 18 0V0Z"/>
  <path class="thatch" d="M-40 -32L0 -68L40 -32Z"/>
}
