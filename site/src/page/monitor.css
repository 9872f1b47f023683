.monitor {
  container-type: inline-size;
  position: relative;
  flex: 0 1 19rem;
  aspect-ratio: 2 / 1;
  align-self: start;
  margin: 0;
  overflow: hidden;
  border-radius: 8px;
  box-shadow: 0 0 0 1px var(--border);
}

/* A moon over water, a lamp indoors, a dawn and an island. */
[data-backdrop="0"] {
  background:
    radial-gradient(circle at 76% 34%, #e8efff 0 3.5%, #9db4e833 4.5%, transparent 30%),
    linear-gradient(#101b3a, #2b4270 58%, #0b1426 58.5%, #060a14);
}

[data-backdrop="1"] {
  background:
    radial-gradient(circle at 24% 38%, #ffd58a 0 3%, #d9853f77 12%, transparent 50%),
    linear-gradient(90deg, #2a170f 0 62%, #170d09 62.5% 82%, #24140d 82.5%);
}

[data-backdrop="2"] {
  background:
    radial-gradient(circle at 38% 58%, #ffd9a866 0 6%, transparent 40%),
    linear-gradient(#2a2350, #8a4a66 42%, #d98a62 58%, #1d1830 58.5%, #0d0b17);
}

[data-backdrop="3"] {
  background:
    linear-gradient(transparent 54%, #173b3a 54.5%, #071615),
    radial-gradient(ellipse 22% 15% at 72% 57%, #0b1f21 0 97%, transparent),
    linear-gradient(#1d3f47, #6b9b96 55%);
}

figcaption {
  display: flex;
  justify-content: space-between;
  margin: 0;
  padding: 0.35rem 0.55rem;
  color: #ffffffd0;
  font: 0.68rem var(--figures);
}

.screen { position: absolute; inset: auto 2% 6%; display: grid; justify-items: center; }
.screen p { margin: 0; padding: 0 0.3em; background: #000000d9; color: #fff; font-size: 4.2cqw; line-height: 1.35; text-align: center; }
.italic { font-style: italic; }

@media (max-width: 52rem) {
  .monitor { flex-grow: 1; }
}
