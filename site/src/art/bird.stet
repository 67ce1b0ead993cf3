// The bird, seen from the front. The origin is the middle of her chest.

pub table Mood | brow: Str                 | pupil: F64 {
  calm         | "M9 -114Q20 -120 31 -112" | 6.5
  worried      | "M7 -120Q17 -110 32 -109" | 5.0
  alarmed      | "M7 -125Q19 -126 32 -114" | 2.8
}

pub view Bird(mood: Mood) {
  <g class="bird {mood.name}">
    <Mirrored>
      <Wing/>
      for angle in [28, 10] {
        <ellipse class="dark" cy="74" rx="15" ry="50" transform="rotate({angle})"/>
      }
      <Leg/>
    </Mirrored>
    <ellipse class="teal" cy="84" rx="13" ry="50"/>
    <path class="red" d="M-30 -70C-80 -30 -84 66 0 70C84 66 80 -30 30 -70Z"/>
    <ellipse class="breast" cy="10" rx="43" ry="50"/>
    <path
      class="down"
      d="M-27 4q9 12 18 0q9 12 18 0q9 12 18 0M-18 22q9 12 18 0q9 12 18 0M-9 40q9 12 18 0"
    />
    <Head mood={mood}/>
  </g>
}

// Draws the right half of something, and its reflection.
view Mirrored(children: view()) {
  <g>children()</g>
  <g transform="scale(-1 1)">children()</g>
}

view Wing() {
  <g transform="translate(42 -28)">
    <g class="wing">
      for i in reverse 0..11 {
        <g transform="translate({14 + i * 20} {-6 - i * 5}) rotate({-4 - i * i})">
          <path class="dark" d="M-15 0V{58 + i * 3}q3 20 15 26q12 -6 15 -26V0Z"/>
          <path class="teal" d="M-15 {58 + i * 3}q3 20 15 26q12 -6 15 -26q-15 8 -30 0Z"/>
          <path class="orange" d="M-14 0V34q14 26 28 0V0Z"/>
        </g>
      }
      <path
        class="red"
        d="M-10 -18C50 -72 150 -80 244 -72Q240 -44 204 -42Q192 -18 158 -24Q142 0 110 -10Q90 14 62 4Q30 34 -10 20Z"
      />
    </g>
  </g>
}

// The claws close on the point that staging.stet calls `talon_reach`.
view Leg() {
  live bones = "M92 52L150 56L185 76M185 76q-22 4 -13 22M185 76q22 4 13 22M185 76v22"

  <path class="bone-edge" d={@bones}/>
  <path class="bone" d={@bones}/>
  <path class="red" d="M36 8Q84 18 116 44l-10 4l12 9l-14 2l6 10Q60 76 26 58Z"/>
}

view Head(mood: Mood) {
  for angle in [-24, 24, 0] {
    <ellipse class="teal" cy="-134" rx="7" ry="19" transform="rotate({angle} 0 -104)"/>
  }
  <path
    class="orange"
    d="M-40 -72L-50 -36L-28 -42L-22 -22L-8 -34L0 -18L8 -34L22 -22L28 -42L50 -36L40 -72Z"
  />
  <ellipse class="red" cy="-88" rx="45" ry="42"/>
  <Mirrored>
    <circle class="eye" cx="19" cy="-95" r="13"/>
    <circle class="pupil" cx="17" cy="-93" r={mood.pupil}/>
    <path class="brow" d={mood.brow}/>
  </Mirrored>
  if mood == :alarmed {
    <path class="dark" d="M-15 -72Q-14 -34 0 -32Q14 -34 15 -72Z"/>
  }
  <path class="beak" d="M-18 -74Q0 -96 18 -74Q10 -64 0 -46Q-10 -64 -18 -74Z"/>
  if mood != :calm { <path class="sweat" d="M52 -124q13 19 0 21q-13 -2 0 -21Z"/> }
}
