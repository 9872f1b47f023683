.limit-fields { display: grid; gap: 0.9rem; align-content: start; justify-items: start; }
.limit-grid { display: grid; grid-template-columns: 1fr 1fr; gap: 0.7rem 1rem; width: 100%; }
.limit-grid label { display: grid; grid-template-columns: 3.9rem 1fr; gap: 0.25rem 0.5rem; align-items: center; }
.limit-grid .name { grid-column: 1 / -1; }
.limit-grid input { width: 100%; min-width: 0; text-align: right; }
.limit-grid input:invalid { border-color: var(--destructive); }
.limit-grid small { font-size: 0.76rem; line-height: 1.2; }

.paste-field { display: grid; grid-template-rows: auto 1fr auto; gap: 0.5rem; min-width: 0; }
.paste-field header { display: flex; justify-content: space-between; align-items: center; min-height: 2rem; }
.paste-field h2 { margin: 0; font-size: 1rem; }

textarea {
  field-sizing: fixed;
  height: 100%;
  min-height: 11rem;
  max-height: none;
  resize: none;
  font: 0.82rem/1.5 var(--figures);
}

.reading { min-height: 2.6em; font-size: 0.82rem; line-height: 1.3; overflow-wrap: anywhere; }
.reminder { display: grid; justify-items: start; gap: 0.35rem; margin-bottom: 0.5rem; }
