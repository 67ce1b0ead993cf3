.page {
  display: grid;
  grid-template: auto 1fr / minmax(0, 1fr);
  gap: 0.7rem;
  max-width: 96rem;
  min-height: 100dvh;
  margin: auto;
  padding: 0.7rem 1rem 1rem;
}

/* The top bar's height, with the gap under it, wherever it sticks. */
:global(html) { --top-bar-room: 3.3rem; }

header {
  display: flex;
  align-items: center;
  gap: 0.3rem;
}

h1 {
  margin: 0 auto 0 0;
  font-size: 1.8rem;
  line-height: 1;
}

h1 span {
  color: var(--primary-text);
  font-style: italic;
  font-weight: 400;
}

.purse, .pouch {
  margin: 0 0.3rem 0 0;
  padding: 0.3rem 0.9rem;
  border-radius: 2rem;
  background: var(--gold);
  color: var(--ink);
  font-size: 1.1rem;
  font-weight: 700;
  white-space: nowrap;
}

.pouch {
  display: flex;
  flex: none;
  align-items: center;
  gap: 0.2em;
  background: #f0d9b5;
}

main {
  display: grid;
  grid-template-columns: minmax(0, 1fr) 25rem;
  gap: 0.8rem;
}

.stage {
  display: flex;
  flex-direction: column;
  overflow: hidden;
  border: 1px solid var(--border);
  border-radius: 1rem;
  background: var(--card);
}

.picture {
  position: relative;
  display: flex;
  flex: 1;
  flex-direction: column;
  min-height: 0;
}

.bag-name {
  position: absolute;
  inset: auto 0 -0.35rem;
  width: fit-content;
  margin: 0 auto;
  padding: 0 0.7rem;
  border-radius: 0.5rem 0.5rem 0 0;
  background: var(--card);
  font-size: 0.8rem;
  line-height: 1.45;
  pointer-events: none;
}

.panels {
  display: grid;
  grid-template: 1fr auto / minmax(0, 1fr);
  gap: 0.8rem;
}

/* Two columns: the bird and her buttons stay in sight, even if the panels beside them have to
   scroll. The stage is as high as the window, less the top bar and the page's padding. */
@media (width >= 56rem) and (height >= 32rem) {
  .stage { position: sticky; top: 0.7rem; height: calc(100dvh - 4.8rem); min-height: 22rem; }
}

/* One column: the panels go under the bird. */
@media (width < 56rem) or (height < 32rem) {
  main { grid-template-columns: minmax(0, 1fr); align-content: start; }

  /* The purse and the pouch stay in sight, though takeoff and Show stops scroll the page. */
  header {
    position: sticky;
    top: 0;
    z-index: 2;
    margin-block: -0.25rem;
    padding-block: 0.25rem;
    background: var(--paper);
  }

  /* Whatever takes the focus scrolls clear of it. */
  :global(html) { scroll-padding-top: var(--top-bar-room); }
}

/* Phone: the gaps close up, and the title takes two lines. */
@media (width < 34rem) or (height < 32rem) {
  .page { gap: 0.4rem; padding: 0.4rem; }
  header { gap: 0; }
  main { gap: 0.4rem; }
  header button { width: 2.25rem; min-width: 0; }
  h1 { font-size: 1.1rem; white-space: nowrap; }
  h1 span { display: block; }
  .purse, .pouch { padding: 0.2rem 0.5rem; font-size: 0.9rem; }
}

/* Small phone: the top bar shrinks to stay on one line. */
@media (width < 23rem) {
  header button { width: 2rem; }
  h1 { font-size: 0.95rem; }
  .purse, .pouch { margin-right: 0.15rem; padding-inline: 0.35rem; font-size: 0.8rem; }
}

/* Large type: the purse and the pouch take a second line. */
@media (width < 20rem) {
  :global(html) { --top-bar-room: 5.2rem; }
  header { flex-wrap: wrap; justify-content: end; row-gap: 0.2rem; }
  h1 { flex-basis: calc(100% - 6.5rem); }
  .purse, .pouch { order: 1; }
}

/* Very short window: a top bar that stuck would cover too much. */
@media (height < 15rem) {
  header { position: static; }
}

/* Sideways phone: the picture gets the full height, and the rest scrolls beside it. */
@media (width >= 40rem) and (height < 32rem) {
  .page { --side-column: 23rem; max-width: none; padding-left: calc(100% - var(--side-column)); }
  .picture { position: fixed; inset: 0.4rem; right: calc(var(--side-column) + 0.4rem); overflow: hidden; border-radius: 1rem; }
  .bag-name { bottom: 0; }
}
