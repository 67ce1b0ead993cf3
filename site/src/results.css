.results { align-items: center; justify-content: center; padding-block: 1.5rem; outline: none; }
.results h2 { font-size: 1.9rem; }
.results p { margin: 0; }
.results .row { margin-top: 0.8rem; }
.total { color: var(--primary-text); font: italic 3.2rem / 1.1 var(--font-heading); }
