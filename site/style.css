@import "stet/look";

@palette { color: #0d6f7d; gray: warm }

:root {
  --radius: 0.7rem;
  --font-heading: "Iowan Old Style", Palatino, Georgia, serif;
  --ink: #2b2440;
  --gold: #ffcf56;
  --cream: #fff8e8;
  --paper: light-dark(#f8f0df, #14181d);
}

body { background: var(--paper); }

.mango { --island: #ffb43c; }
.coral { --island: #ff8b94; }
.fern { --island: #74d68c; }
.luna { --island: #b5a4ff; }

.panel {
  display: flex;
  flex-direction: column;
  gap: 0.5rem;
  padding: 0.8rem;
  border: 1px solid var(--border);
  border-radius: 1rem;
  background: var(--card);
}

.panel > header {
  display: flex;
  align-items: baseline;
  justify-content: space-between;
  gap: 0.6rem;
}

.panel h2 {
  margin: 0;
  font-size: 1.15rem;
  white-space: nowrap;
}

/* Whatever takes the focus scrolls clear of the top bar and the flight plan's footer. */
@media (width < 56rem) or (height < 32rem) {
  html { scroll-padding-block: 3.3rem 9rem; }
}

/* From 320 pixels up, a screen is only this narrow if its type is larger than usual. */
@media (width < 20rem) {
  html { scroll-padding-top: 5.2rem; }
  dialog { width: 100%; max-width: calc(100% - 0.5rem); max-height: calc(100% - 0.5rem); padding: 0.6rem; font-size: 0.9rem; }
  small { text-wrap: balance; }
  .panel > header { flex-wrap: wrap; row-gap: 0; }
}

/* The flight plan's footer doesn't stick here. */
@media (width < 20rem) and (height < 26rem), (height < 15rem) {
  html { scroll-padding-bottom: 0; }
}

@media (prefers-reduced-motion: reduce) {
  svg, svg * { animation: none !important; transition: none !important; }
}
