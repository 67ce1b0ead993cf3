.controls {
  display: grid;
  grid-template-columns: 1fr 0.8fr 1fr;
  gap: 0.6rem;
  padding: 0.7rem 0.8rem 0.9rem;
}

.prompt { display: flex; grid-column: 1 / -1; align-items: center; gap: 0.4rem; }

.narration {
  flex: 1;
  align-content: center;
  margin: 0;
  font: 1.15rem / 1.3 var(--font-heading);
  text-align: center;
}

button {
  flex-direction: column;
  gap: 0;
  height: 3.7rem;
  padding: 0 0.3rem;
  white-space: nowrap;
  touch-action: manipulation;
}

strong {
  display: flex;
  align-items: center;
  gap: 0.3rem;
  font-size: 1.1rem;
}

small {
  color: inherit;
  font-size: 0.9rem;
}

.coax { flex: none; width: 6rem; height: 2.5rem; margin-block: -0.25rem; }

/* Wide window: there's room to keep the words over Draw. */
@media (width >= 68rem) and (height >= 32rem) {
  .prompt:has(.coax) { padding-left: 6.4rem; }
}

.talon-button[aria-disabled="false"] {
  border-color: #c98d12;
  background: var(--gold);
  color: var(--ink);
}

/* Phone: the buttons are lower, and the words keep room for two lines. */
@media (width < 34rem) or (height < 32rem) {
  :global(html) { --controls-room: 8.7rem; } /* Their height, with some to spare. */
  .controls { gap: 0.4rem; padding: 0.4rem 0.5rem 0.6rem; }
  .narration { min-height: 2.6em; font-size: 1rem; }
  button { height: 3.2rem; }
  .coax { width: 4.6rem; }
  strong { font-size: 0.9rem; }
  small { font-size: 0.8rem; }
}

/* Small phone: smaller words keep each button on one line. */
@media (width < 23rem) {
  strong { gap: 0.1rem; font-size: 0.8rem; }
  small { font-size: 0.75rem; }
}

/* Large type: the buttons keep their places, and their words wrap. */
@media (width < 20rem) {
  :global(html) { --controls-room: 9.8rem; }
  .controls { grid-template-columns: repeat(3, minmax(0, 1fr)); gap: 0.25rem; padding-inline: 0.3rem; }
  .narration { min-height: 3.9em; font-size: 0.85rem; }
  button { height: 4.2rem; padding: 0 0.15rem; line-height: 1.15; white-space: normal; }
  .coax { width: 4rem; }
}
