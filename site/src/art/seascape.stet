// The sky and the sea. They run far past the picture's edges, so that they fill a box of any shape.
import ../flight { Weather }

pub view Backdrop(weather: Weather) {
  <defs>
    <linearGradient id="sky" gradientUnits="userSpaceOnUse" x2="0" y2="480">
      <stop class="zenith"/>
      <stop class="horizon" offset="1"/>
    </linearGradient>
  </defs>
  <rect fill="url(#sky)" x="-2000" y="-2000" width="4000" height="2700"/>
  if weather is :breeze | :gusts {
    <circle class="sun" cx="-300" cy={if weather == :breeze { 370 } else { 450 }} r="52"/>
  }
  <g class="clouds">
    for i in -5..10 {
      <path
        transform="translate({i * 400} {[330, 50, 200][i.floor_mod(3)]})"
        d="M0 0a26 26 0 0 1 30 -34a42 42 0 0 1 80 -12a30 30 0 0 1 44 20a14 14 0 0 1 6 26Z"
      />
    }
  </g>
  <path class="swell far" d={swell(480, 5)}/>
  <path class="swell middle" d={swell(535, 9)}/>
}

pub view Foreground(weather: Weather) {
  <path class="swell near" d={swell(604, 12)}/>
  if weather is :rain | :storm {
    <pattern id="drops" width="150" height="150" patternUnits="userSpaceOnUse">
      <path class="drops" d="M20 10v26M75 90v34M120 45v22"/>
    </pattern>
    <g transform="skewX(-16)">
      <rect class="rainfall" fill="url(#drops)" x="-1500" y="-900" width="3000" height="1600"/>
    </g>
  }
}

// A stretch of sea whose waves repeat every 160 units.
fn swell(level: Int, height: Int) -> Text {
  "M-2000 {level}q40 {-height} 80 0{"t80 0".repeat(51)}V700H-2000Z"
}

// The wave that ends the loading. Its `nearness` goes from 0 to 1.
pub view GreatWave(nearness: F64) {
  <g
    class="great-wave"
    style.translate="{365.0 - 75.0 * nearness}px 612px"
    style.scale="{0.45 + 0.75 * nearness}"
  >
    <path
      class="water"
      d="M-130 0Q-10 -10 -14 -70Q-18 -112 -74 -98Q-60 -166 14 -160C100 -150 90 -20 230 0Z"
    />
    <path class="streak" d="M-20 -12Q26 -50 8 -104M30 -14Q56 -56 38 -108M80 -16Q80 -50 68 -80"/>
    <path
      class="foam"
      d="M-84 -92Q-76 -172 14 -166Q52 -162 68 -126q-16 4 -24 -10q-10 18 -28 2q-12 18 -28 6q-4 22 -26 16q-2 20 -22 12q-8 16 -24 8Z"
    />
  </g>
}

pub view Splash() {
  <path class="foam splash" d="M-44 40L-66 -20L-30 8L-26 -56L-4 -4L16 -70L26 0L62 -34L46 40Z"/>
}
