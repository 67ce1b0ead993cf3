.gauge {
  --tone: light-dark(#17734a, #5fd39a);
  display: grid;
  grid-template-columns: 1.2rem minmax(0, 1fr) 1.2rem;
  align-items: center;
  width: min(14rem, 100vw - 12rem); /* That leaves room for a stop's handle, badge and name. */
  text-align: center;
}

.over { --tone: light-dark(#b4500c, #ffa45e); }
.tonnes { color: var(--muted-foreground); font-size: 0.85rem; }
svg { width: 100%; }
.track { fill: var(--border); }
.band { fill: light-dark(#c9ecd5, #1f4634); }
.middle { stroke: var(--card); stroke-width: 2; }
.swing { stroke: var(--tone); stroke-width: 4; stroke-linecap: round; opacity: 0.6; }
.bead { fill: var(--tone); transition: translate 0.25s; }
.bead text { fill: var(--card); font-size: 12px; font-weight: 700; text-anchor: middle; }

/* Small phone: the gauge is short, so its bead grows to stay readable. */
@media (width < 23rem) {
  .bead { scale: 1.3; }
}

/* Large type: the gauge has a line of its own, under the stop's name. */
@media (width < 20rem) {
  .gauge { width: min(14rem, 100vw - 6rem); }
}

/* Sideways phone: it fits the column beside the picture. */
@media (width >= 40rem) and (height < 32rem) {
  .gauge { width: 11.4rem; }
}
