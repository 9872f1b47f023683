.workbench { display: flex; flex-direction: column; height: 100dvh; }

.bar {
  display: flex;
  flex-wrap: wrap;
  gap: 0.4rem 1.5rem;
  align-items: center;
  padding: 0.5rem 1rem;
  border-bottom: 1px solid var(--border);
  background: var(--sidebar);
}

hgroup { display: block; flex: 0 1 17.5rem; min-width: 0; }
h1 { overflow: hidden; font-size: 1rem; text-overflow: ellipsis; white-space: nowrap; }
hgroup p { margin: 0; font-size: 0.78rem; }
.tools { display: flex; gap: 0.15rem; margin-left: auto; }

.bar :global([role="tablist"]) { border: 0; box-shadow: none; }

.stage { flex: 1; min-height: 0; overflow-y: auto; padding: 0; }
.review { display: grid; grid-template-columns: 20rem minmax(0, 1fr); grid-template-rows: minmax(0, 1fr); height: 100%; }

.all-clear { display: grid; gap: 0.75rem; place-content: center; justify-items: center; padding: 3rem 1rem; text-align: center; }
.all-clear :global(svg) { width: 3.5rem; height: 3.5rem; color: var(--gain); }
.all-clear h2 { font-size: 1.6rem; }

@media (max-width: 52rem) {
  .workbench { height: auto; }
  .review { display: block; }
}
