.reword { width: min(36rem, calc(100vw - 2rem)); max-width: none; }
form { max-width: none; }
.was { overflow-wrap: anywhere; }

textarea { min-height: 5.5rem; background: #000; color: #fff; font-size: 1.2rem; text-align: center; }

.gauges { display: grid; gap: 0.35rem; font-size: 0.85rem; }
.gauge { display: grid; grid-template-columns: 6rem 1fr 9rem; gap: 0.75rem; align-items: center; }
.bar { height: 0.4rem; overflow: hidden; border-radius: 1rem; background: var(--accent); }
.bar span { display: block; height: 100%; background: var(--gain); transition: width 0.12s; }
.figure { font-variant-numeric: tabular-nums; text-align: right; }
.over .bar span { background: var(--fault); }
.over .figure { color: var(--fault); }

.verdict { min-height: 2.8em; font-size: 0.9rem; }
