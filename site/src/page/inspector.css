.inspector { display: block; overflow-y: auto; padding: 0 1.25rem 4rem; }

.present { padding: 1rem 0 0.75rem; background: var(--background); }
.present > header { display: flex; flex-wrap: wrap; gap: 0.75rem 1.5rem; margin-bottom: 0.6rem; }
.diagnosis { display: flex; flex: 1 1 18rem; flex-direction: column; gap: 0.5rem; }

.choices { --gap: 0.5rem; margin-top: auto; }

h2 { font-size: 1.25rem; }
h2 small { margin-left: 0.4rem; font: 0.8rem var(--figures); white-space: nowrap; }

ul, ol { margin: 0; padding: 0; list-style: none; }
li { margin: 0; }
.findings strong { color: var(--fault); }

/* The border and padding match a repair's, so that all of the timelines line up. */
.track { padding: 0 0.75rem; border: 1px solid transparent; }

.offers { display: grid; grid-template-columns: minmax(0, 1fr); gap: 0.6rem; }

.offer {
  isolation: isolate;
  padding: 0.5rem 0.75rem;
  border: 1px solid var(--border);
  border-radius: 10px;
  background: var(--card);
}

.offer:hover, .offer:focus-within { border-color: var(--input); }
.offer header { display: flex; gap: 0.5rem; align-items: center; margin-bottom: 0.45rem; }
h3 { flex: 1; margin: 0; font-size: 0.95rem; }

.new-lines { display: flex; flex-wrap: wrap; gap: 0.4rem; align-items: start; margin-top: 0.45rem; }

.new-lines p {
  margin: 0;
  padding: 0.25rem 0.7rem;
  border-radius: 4px;
  background: #000;
  color: #fff;
  font-size: 0.9rem;
  line-height: 1.3;
  text-align: center;
  white-space: pre-line;
}

.effects { display: flex; flex-wrap: wrap; gap: 0.1rem 1.25rem; margin-top: 0.4rem; font-size: 0.82rem; }
.effects span { color: var(--muted-foreground); }
.effects .own b { color: var(--gain); }

.speakers { --gap: 0.6rem; margin-top: 0.45rem; font-size: 0.82rem; }

.no-offers { padding: 1.25rem; border: 1px dashed var(--input); border-radius: 10px; color: var(--muted-foreground); }
.no-offers strong { color: var(--foreground); }

/* With room to spare, the offender stays in sight while its repairs scroll. */
@media (min-height: 46rem) and (min-width: 52rem) {
  .present { position: sticky; z-index: 1; top: 0; }
}

@media (max-width: 52rem) {
  .inspector { padding-inline: 0.5rem; }
}
