.bird { stroke: var(--ink); stroke-width: 2.5; }
.red { fill: #d9502f; }
.dark { fill: #8f2f35; }
.orange { fill: #f59240; }
.teal { fill: #1f9aa0; }
.breast { fill: #ffe6b8; stroke: none; }
.down { fill: none; stroke: #eab06a; }
.eye { fill: white; }
.pupil { fill: var(--ink); stroke: none; }
.brow { fill: none; stroke-width: 4; }
.beak { fill: var(--gold); }
.sweat { fill: #c8f1ff; stroke-width: 2; }
.bone { fill: none; stroke: var(--gold); stroke-width: 9; }
.bone-edge { fill: none; stroke-width: 14; }
.wing { animation: flap var(--wingbeat) ease-in-out infinite alternate; }
.alarmed { --wingbeat: 0.3s; }

@keyframes flap {
  from { rotate: -5deg; }
  to { rotate: 10deg; }
}
