@import "stet/look";

/* An edit suite at night, with the yellow of a subtitle as its one strong color. */
@palette { color: #ffd54a; gray: cool }

:root {
  --radius: 8px;
  --font-size: 15px;
  --cut: #62d3f0;
  --fault: #ff7a70;
  --gain: #5fdc9a;
  --figures: ui-monospace, "SF Mono", Menlo, Consolas, "Liberation Mono", monospace;
}

.app { min-height: 100dvh; }

/* In their usual corner, toasts would cover the Apply buttons. */
.toasts { --toasts-inset: auto auto 0.75rem 0.75rem; max-width: 18.5rem; }
