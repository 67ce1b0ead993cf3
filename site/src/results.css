.results { align-items: center; justify-content: center; padding-block: 1.5rem; outline: none; }
.results h2 { font-size: 1.9rem; }
.results p { margin: 0; }
.results .row { margin-top: 0.8rem; }
.total { text-align: center; color: var(--primary-text); font: italic 3.2rem / 1.1 var(--font-heading); }
.takings { display: grid; width: min(13rem, 100%); gap: 0.1rem; margin: 0; }
.takings div { display: flex; justify-content: space-between; }
dt { color: var(--muted-foreground); font-weight: 400; }
dd { margin: 0; font-weight: 700; }
