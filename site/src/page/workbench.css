.workbench { display: flex; flex-direction: column; height: 100dvh; }

.bar {
  display: flex;
  flex-wrap: wrap;
  gap: 0.4rem 1.5rem;
  align-items: center;
  padding: 0.5rem 1rem;
  border-bottom: 1px solid var(--border);
  background: var(--sidebar);
}

hgroup { display: block; flex: 0 1 17.5rem; min-width: 0; }
h1 { overflow: hidden; font-size: 1rem; text-overflow: ellipsis; white-space: nowrap; }
hgroup p { margin: 0; font-size: 0.78rem; }
.tools { display: flex; gap: 0.15rem; margin-left: auto; }

.review { display: grid; flex: 1; grid-template-columns: 20rem minmax(0, 1fr); min-height: 0; }

@media (max-width: 52rem) {
  .workbench { height: auto; }
  .review { grid-template-columns: minmax(0, 1fr); }
}
