// Each island has a shape as well as a color, so that nobody has to tell them apart by color.
import ../herd { Island }

// A mango, a starfish, a leaf and a moon, each about 20 units wide and centered on the origin.
table outline(island: Island) -> Str {
  :mango => "M1 -6C9 -7 11 2 5 7C1 10 -5 10 -8 7C-4 4 -6 -5 1 -6ZM1 -7C-1 -11 -6 -11 -9 -7C-5 -5 -2 -6 1 -7Z"
  :coral => "M0 -10L3 -3.5L10 -2.6L4.8 2.2L6.2 9.2L0 5.7L-6.2 9.2L-4.8 2.2L-10 -2.6L-3 -3.5Z"
  :fern  => "M0 -11L5 -4H2.5L7.5 1H4L9 6H1.3V10H-1.3V6H-9L-4 1H-7.5L-2.5 -4H-5Z"
  :luna  => "M1 -9.5A9.5 9.5 0 1 0 9 3.5A7.7 7.7 0 0 1 1 -9.5Z"
}

pub view Emblem(island: Island) {
  <path d={outline(island)} fill="currentColor"/>
}

// The emblem on a disc of the island's color, for use among text.
pub view Badge(island: Island) {
  <svg
    class={island.name}
    viewBox="-15 -15 30 30"
    width="26"
    height="26"
    aria-hidden="true"
    color="#2b2440"
  >
    <circle r="15" fill="var(--island)"/>
    <Emblem island={island}/>
  </svg>
}
