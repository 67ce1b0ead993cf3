@import "stet/look";

@palette { color: #0d6f7d; gray: warm }

:root {
  --radius: 0.7rem;
  --font-heading: "Iowan Old Style", Palatino, Georgia, serif;
  --ink: #2b2440;
  --gold: #ffcf56;
  --cream: #fff8e8;
  --paper: light-dark(#f8f0df, #14181d);
}

body { background: var(--paper); }

.mango { --island: #ffb43c; }
.coral { --island: #ff8b94; }
.fern { --island: #74d68c; }
.luna { --island: #b5a4ff; }

.panel {
  display: flex;
  flex-direction: column;
  gap: 0.5rem;
  padding: 0.8rem;
  border: 1px solid var(--border);
  border-radius: 1rem;
  background: var(--card);
}

.panel > header {
  display: flex;
  align-items: baseline;
  justify-content: space-between;
  gap: 0.6rem;
}

.panel h2 {
  margin: 0;
  font-size: 1.15rem;
  white-space: nowrap;
}

/* Whatever takes the focus scrolls clear of the top bar and the flight plan's footer. */
@media (width < 56rem) or (height < 32rem) {
  html { scroll-padding-block: 3.3rem 9rem; }
}

@media (prefers-reduced-motion: reduce) {
  svg, svg * { animation: none !important; transition: none !important; }
}
