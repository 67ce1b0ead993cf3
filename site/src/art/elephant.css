.elephant { --hide: #b9c1d4; color: var(--ink); }
.hide, .far, .tusk, .blanket, .ring, .line { stroke: var(--ink); stroke-width: 2; }
.line, .trunk, .trunk-edge { fill: none; }
.hide { fill: var(--hide); }
.far { fill: #98a1ba; }
.trunk { stroke: var(--hide); stroke-width: 9; }
.trunk-edge { stroke: var(--ink); stroke-width: 13; }
.toes { stroke: var(--cream); stroke-width: 3.5; }
.tusk { fill: var(--cream); }
.blush { fill: #ecb9c4; }
.eye { fill: var(--ink); }
.blanket { fill: var(--island); }
.ring { fill: var(--gold); }
text { fill: var(--ink); font-size: 28px; }

/* One column: the picture is small, so the blanket is larger, and its weight can be read. */
@media (width < 56rem) or (height < 32rem) {
  .markings { scale: 1.3; transform-origin: 0 30px; }
  text { font-size: 30px; }
}
