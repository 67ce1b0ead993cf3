.leg {
  display: flex;
  flex: 1;
  align-items: center;
  justify-content: space-between;
  gap: 0.4rem;
}

.leg > :global(svg) { flex: none; }
.start { padding: 0.2rem calc(0.3rem + 1px) 0.4rem 0; }
.receipt { justify-content: start; padding-bottom: 0.6rem; }
.unreached { opacity: 0.6; }
.place, .cargo { display: grid; flex: 1; line-height: 1.15; white-space: nowrap; }

.planner :global(ul) { gap: 0.25rem; }
.planner :global(li) { gap: 0; padding: 0.2rem 0.3rem 0.2rem 0; }

/* The height of the verdict and Take off, with some to spare, wherever they stick. */
:global(html) { --footer-room: 9rem; }

footer { display: grid; gap: 0.5rem; margin-top: auto; }
.verdict { margin: 0; padding: 0.45rem 0.7rem; line-height: 1.3; }
.show-stops { display: none; }

/* One column: the stops may be past the fold. They scroll out from under the verdict. */
@media (width < 56rem) or (height < 32rem) {
  footer:has(.verdict) {
    position: sticky;
    bottom: 0;
    z-index: 1;
    gap: 0.3rem;
    margin: 0 -0.8rem -0.8rem;
    padding: 0.4rem 0.5rem;
    border-radius: 0 0 1rem 1rem;
    background: var(--card);
    box-shadow: 0 -0.4rem 0.4rem -0.4rem #0006;
  }

  /* Whatever takes the focus scrolls clear of it. */
  :global(html) { scroll-padding-bottom: var(--footer-room); }

  .verdict { padding-block: 0.3rem; font-size: 0.875rem; }
  .verdict:has(.show-stops) { display: flex; align-items: center; padding-right: 0.3rem; }
  .verdict:has(.show-stops) > :global(svg) { display: none; }
  .show-stops { display: inline-flex; flex: none; margin-left: auto; padding-inline: 0.5rem; background: var(--card); font-size: inherit; }
}

/* Large type: each gauge goes under its stop's name, and Show stops under the verdict. */
@media (width < 20rem) {
  .leg:not(.receipt) { flex-wrap: wrap; justify-content: end; row-gap: 0; }
  .verdict:has(.show-stops) { flex-wrap: wrap; }
}

/* Loose footer: one that stuck would cover the stops. */
@media (width < 20rem) and (height < 26rem), (height < 15rem) {
  footer:has(.verdict) { position: static; }
  :global(html) { scroll-padding-bottom: 0; }
}
