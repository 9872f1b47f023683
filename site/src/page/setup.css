.setup {
  display: grid;
  gap: 2rem;
  max-width: 78rem;
  margin: 0 auto;
  padding: 2.5rem clamp(1rem, 3vw, 2rem);
}

.hero {
  display: grid;
  grid-template-columns: minmax(0, 5fr) minmax(0, 7fr);
  gap: 1.5rem 3rem;
  align-items: center;
}

h1 { font-size: clamp(1.8rem, 2.7vw, 2.3rem); line-height: 1.1; letter-spacing: -0.02em; }
h1 em { color: var(--primary-text); }
h2 { font-size: 1rem; }
.hero p { margin: 0.9rem 0 1.2rem; color: var(--muted-foreground); }

form {
  display: grid;
  grid-template-columns: minmax(0, 5fr) minmax(0, 3fr) minmax(0, 4fr);
  gap: 1.25rem 1.5rem;
  align-items: stretch;
  max-width: none;
  padding: 1.25rem;
  border: 1px solid var(--border);
  border-radius: 14px;
  background: var(--card);
}

.delivery h2 { margin-bottom: 0.5rem; line-height: 2rem; }

footer {
  grid-column: 1 / -1;
  display: flex;
  flex-wrap: wrap;
  gap: 1rem;
  align-items: end;
  margin: 0;
  padding-top: 1rem;
  border-top: 1px solid var(--border);
}

footer label { flex: 0 1 11rem; }
footer label:first-child { flex-basis: 18rem; }
footer p { margin: 0 0 0 auto; padding-bottom: 0.45rem; font-size: 0.875rem; }

@media (max-width: 60rem) {
  .hero, form { grid-template-columns: minmax(0, 1fr); }
}
