.scene {
  --wingbeat: 1.1s;
  --glide: 1.4s ease-in-out;
  display: block;
  flex: 1;
  width: 100%;
  min-height: 0;
  font-weight: 700;
  text-anchor: middle;
  stroke-linecap: round;
  stroke-linejoin: round;
  user-select: none;
}

.away { --wingbeat: 0.45s; }
.tilt, .rope, .actor, .tag { transition: 0.55s ease-in-out; transition-property: translate, rotate, scale; }
.tumbling { animation: tumble 1.1s ease-out; }
.rope { stroke: #6b4526; stroke-width: 3; stroke-linecap: butt; animation: appear 0.2s 0.4s backwards; }

.drawn .body { animation: pop-out 0.4s cubic-bezier(0.3, 1.7, 0.6, 1); }
.hanging .body, .swimming .body { animation: swing 1.7s var(--offset) ease-in-out infinite alternate; }
.ashore .body { animation: hop 0.25s var(--offset) ease-out infinite alternate; }

.tag rect { fill: var(--ink); }
.tag text { fill: var(--cream); font-size: 23px; }

.free-place { cursor: pointer; stroke: var(--ink); stroke-width: 4; animation: appear 0.5s; }
.free-place circle { fill: #fff8e8b0; stroke-width: 2.5; stroke-dasharray: 5 8.35; }
.free-place:hover circle { fill: var(--gold); }

@media (width < 56rem) {
  .scene { flex: none; max-height: 58dvh; }
}

@keyframes appear { from { opacity: 0; } }
@keyframes tumble { to { transform: rotate(1turn); } }
@keyframes pop-out { from { translate: 0 80px; scale: 0.4; } }
@keyframes swing { from { rotate: -4deg; } to { rotate: 4deg; } }
@keyframes hop { to { translate: 0 -9px; } }
