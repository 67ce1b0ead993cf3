ol, ul { display: grid; gap: 0.6rem; margin: 0; }
li { margin: 0; }
.rules { margin-block: 0.8rem; }
h2 { outline: none; }

.quick-rules {
  margin-top: 0.4rem;
  padding: 1.1rem 1rem 1.1rem 2.5rem;
  border-radius: var(--radius);
  background: var(--muted);
  font-size: 1.05rem;
}

.quick-rules li::marker { color: var(--primary-text); font-weight: 700; }
