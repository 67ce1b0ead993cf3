/* Only the elephants scroll, so the price is always in sight with the button that pays it. */
form { display: flex; flex-direction: column; gap: 0.6rem; max-height: calc(100dvh - 5.5rem); }
header { display: flex; flex-wrap: wrap; align-items: baseline; justify-content: space-between; column-gap: 0.6rem; }
h2, p, footer { margin: 0; }
footer { justify-content: end; }

.talons {
  display: grid;
  grid-template-columns: repeat(2, minmax(0, 1fr));
  align-items: start;
  gap: 0.4rem;
  min-height: 4.2rem; /* That's a heading and a row. With no room for those, the whole dialog scrolls. */
  overflow-y: auto;
}

fieldset { display: grid; gap: 0.25rem; min-width: 0; margin: 0; padding: 0; border: 0; }
legend { margin-bottom: 0.25rem; padding: 0; }

label {
  position: relative;
  display: flex;
  align-items: center;
  gap: 0.3rem;
  min-height: 2.5rem;
  padding: 0 0.4rem;
  border: 1px solid var(--border);
  border-radius: var(--radius);
  white-space: nowrap;
}

label > :global(svg) { flex: none; }
label b { margin-left: auto; }
label:has(:checked) { border-color: #c98d12; background: var(--gold); color: var(--ink); }
label:has(:focus-visible) { outline: 2px solid var(--primary-text); outline-offset: -2px; }
input { position: absolute; inset: 0; width: 100%; height: 100%; margin: 0; opacity: 0; cursor: pointer; }

.offer { display: grid; flex: none; place-content: center; justify-items: center; min-height: 4.6rem; text-align: center; }
.price { font-weight: 700; }

/* Small phone: the longest name still fits its row. */
@media (width < 23rem) {
  label { gap: 0.15rem; padding: 0 0.2rem; font-size: 0.8rem; }
  label > :global(svg) { width: 20px; }
}

/* Sideways dialog: there's width for the price beside the buttons, and maybe two columns to a talon. */
@media ((width >= 40rem) and (height < 32rem)) or ((width >= 30rem) and (height < 26rem)) {
  :global(dialog):has(.talons) { width: 42rem; }
  form { display: grid; grid-template: auto minmax(4.2rem, 1fr) auto / 1fr auto; }
  header, .talons { grid-column: 1 / -1; column-gap: 1.5rem; }
  fieldset { grid-template-columns: repeat(auto-fill, minmax(8.5rem, 1fr)); }
  footer { align-self: center; padding: 0; border: 0; }
}

/* Tight dialog: the margins give their room to the elephants. */
@media (height < 26rem) or (width < 20rem) {
  :global(dialog):has(.talons) { max-width: calc(100% - 0.5rem); max-height: calc(100% - 0.5rem); padding: 0.6rem; }
  form { gap: 0.3rem; max-height: calc(100dvh - 1.85rem); } /* That's less the margin, padding and border. */
  footer { padding: 0; border: 0; }

  /* Narrow dialog: with no width to go sideways, the heading and the price give up room too. */
  @media (width < 30rem) {
    h2 { font-size: 1rem; }
    .offer { min-height: 3.5rem; font-size: 0.85rem; line-height: 1.2; }
  }

  /* Narrowest dialog: one talon goes under the other. */
  @media (width < 18rem) {
    .talons { grid-template-columns: minmax(0, 1fr); }
  }
}
