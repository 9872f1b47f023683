.rules { width: min(46rem, calc(100vw - 2rem)); max-width: none; }
form { display: grid; grid-template-columns: minmax(0, 3fr) minmax(0, 2fr); gap: 1rem 1.5rem; align-items: stretch; max-width: none; }
h2 { margin-bottom: 0.5rem; font-size: 1rem; line-height: 2rem; }
footer { grid-column: 1 / -1; align-items: center; }
footer p { flex: 1 1 14rem; margin: 0; font-size: 0.82rem; }

@media (max-width: 40rem) {
  form { grid-template-columns: minmax(0, 1fr); }
}
