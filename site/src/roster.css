.family {
  display: grid;
  grid-template-columns: 1.9rem repeat(8, minmax(0, 1fr));
  gap: 0.25rem;
}

.token {
  display: flex;
  align-items: center;
  justify-content: center;
  gap: 1px;
  border-radius: 0.45rem;
  color: var(--muted-foreground);
  cursor: default;
  transition: background-color 0.4s;
}

.token :global(svg) { width: 0.8em; height: 0.8em; }
.bag { background: var(--island); color: var(--ink); font-weight: 700; }
.aboard { box-shadow: inset 0 0 0 2px var(--island); }

/* Large type: each island's passengers take two rows. */
@media (width < 20rem) {
  .family { grid-template-columns: 1.9rem repeat(4, minmax(0, 1fr)); }
  .family > :global(svg) { grid-row: span 2; }
}
