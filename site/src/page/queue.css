.queue {
  display: flex;
  flex-direction: column;
  padding: 0.25rem 0.5rem 0;
  border-right: 1px solid var(--border);
  background: var(--sidebar);
}

.entries { flex: 1; min-height: 0; overflow-y: auto; padding-bottom: 1rem; }

header { display: flex; justify-content: space-between; align-items: center; padding-right: 0.5rem; }
h2 { margin: 0; display: flex; gap: 0.5rem; align-items: center; padding: 0.6rem 0.5rem; font-size: 0.9rem; }
ol { display: grid; grid-template-columns: minmax(0, 1fr); gap: 2px; margin: 0; padding: 0; list-style: none; }
li { margin: 0; }

li button {
  display: grid;
  grid-template-columns: minmax(0, 1fr);
  gap: 0.1rem;
  width: 100%;
  padding: 0.5rem 0.6rem;
  border-radius: var(--radius);
  text-align: left;
}

li button:hover { background: var(--muted); }
li button[aria-current="true"] { background: var(--secondary); box-shadow: inset 3px 0 var(--primary); }

.words { overflow: hidden; font-size: 0.9rem; text-overflow: ellipsis; white-space: nowrap; }
.facts { display: flex; gap: 0.5rem; justify-content: space-between; align-items: baseline; font-size: 0.78rem; }
.faults { color: var(--fault); }
#waived-issues .faults { color: var(--warning); }
.place { flex: none; color: var(--muted-foreground); font: 0.72rem var(--figures); }

@media (max-width: 52rem) {
  .queue { border-right: 0; border-bottom: 1px solid var(--border); }
  .entries { flex: none; max-height: 9.5rem; }
}
