.scene {
  --wingbeat: 1.1s;
  --glide: 1.4s ease-in-out;
  display: block;
  flex: 1;
  width: 100%;
  min-height: 0;
  font-weight: 700;
  text-anchor: middle;
  stroke-linecap: round;
  stroke-linejoin: round;
  user-select: none;
  animation: appear 0.7s;
}

.breeze { --zenith: #62bfe8; --horizon: #e6f7ee; --sea: #1aa3b8; --cloud: #ffffffd0; --cloud-time: 120s; }
.gusts { --zenith: #7d9fe0; --horizon: #ffd6a0; --sea: #2389ad; --cloud: #fff0e0c0; --cloud-time: 30s; }
.rain { --zenith: #66799c; --horizon: #cdd3d8; --sea: #2d748c; --cloud: #dfe4ee80; --cloud-time: 50s; }
.storm { --zenith: #39365f; --horizon: #b497b0; --sea: #2a4f78; --cloud: #27244880; --cloud-time: 16s; }

.away { --wingbeat: 0.45s; }
.tilt, .rope, .actor, .tag { transition: 0.55s ease-in-out; transition-property: translate, rotate, scale; }
.tumbling { animation: tumble 1.1s ease-out; }
.rope { stroke: #6b4526; stroke-width: 3; stroke-linecap: butt; animation: appear 0.2s 0.4s backwards; }

.drawn .body { scale: 1.25; transform-origin: 0 30px; animation: pop-out 0.4s cubic-bezier(0.3, 1.7, 0.6, 1); }
.hanging .body, .swimming .body { animation: swing 1.7s var(--offset) ease-in-out infinite alternate; }
.ashore .body { animation: hop 0.25s var(--offset) ease-out infinite alternate; }

/* Once the bird flies on, those ashore slide away at their island's pace. */
.gliding .ashore { transition: translate var(--glide); }

.payout {
  fill: var(--gold);
  stroke: var(--ink);
  stroke-width: 8;
  paint-order: stroke;
  font-size: 56px;
  animation: pop-out 0.5s ease-out;
}

.tag rect { fill: var(--ink); }
.tag text { fill: var(--cream); font-size: 23px; }

.pickable { cursor: pointer; }
.pickable:hover { filter: brightness(1.1); }

.free-place { cursor: pointer; stroke: var(--ink); stroke-width: 4; animation: appear 0.5s; }
.free-place circle { fill: #fff8e8b0; stroke-width: 2.5; stroke-dasharray: 5 8.35; }
.free-place:hover circle { fill: var(--gold); }

/* Narrow window: the picture takes no more height than it needs. */
@media (width < 56rem) {
  .scene { flex: none; max-height: 58dvh; }
}

/* Upright phone: it leaves room for the top bar, the buttons, the verdict and Take off. */
@media (width < 34rem) {
  .scene { max-height: clamp(13rem, 100dvh - var(--top-bar-room) - var(--controls-room) - var(--footer-room), 58dvh); }
}

/* Large type: it leaves room for just the top bar and the buttons. */
@media (width < 20rem) {
  .scene { max-height: clamp(208px, 100dvh - var(--top-bar-room) - var(--controls-room), 58dvh); }
}

/* Sideways phone: it fills the height of the screen. */
@media (width >= 40rem) and (height < 32rem) {
  .scene { flex: 1; max-height: none; }
}

@keyframes appear { from { opacity: 0; } }
@keyframes tumble { to { transform: rotate(1turn); } }
@keyframes pop-out { from { translate: 0 80px; scale: 0.4; } }
@keyframes swing { from { rotate: -4deg; } to { rotate: 4deg; } }
@keyframes hop { to { translate: 0 -9px; } }
