.flights {
  display: grid;
  grid-template-columns: repeat(4, minmax(0, 1fr));
  gap: 0.25rem;
  margin: 0;
  padding: 0;
}

li {
  display: grid;
  place-content: center;
  min-height: 4.6rem;
  margin: 0;
  border-radius: 0.6rem;
  background: var(--muted);
  line-height: 1.2;
  text-align: center;
}

li[aria-current="true"] { box-shadow: inset 0 0 0 2px var(--primary-text); }
b { display: flex; align-items: center; justify-content: center; gap: 0.25rem; font-size: 0.9rem; }

/* Small phone: each weather's name still fits its card. */
@media (width < 23rem) {
  b { gap: 0.1rem; font-size: 0.8rem; }
}

/* Large type: the flights take two rows. */
@media (width < 20rem) {
  .flights { grid-template-columns: repeat(2, minmax(0, 1fr)); }
}
