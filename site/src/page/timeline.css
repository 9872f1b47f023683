.ruler { container-type: inline-size; position: relative; height: 2.1rem; overflow: hidden; }

.tick {
  position: absolute;
  top: 0;
  height: 100%;
  padding-left: 0.3rem;
  border-left: 1px solid var(--border);
  color: var(--muted-foreground);
  font: 0.68rem/1.3 var(--figures);
}

.scissors { position: absolute; bottom: 0; display: grid; color: var(--cut); font-size: 0.85rem; translate: -50%; rotate: 90deg; }

.lane { position: relative; height: 4.5rem; overflow: hidden; border-radius: 6px; background: #0a0c10; }
.lane > div { position: absolute; }

.cut { z-index: 3; top: 0; bottom: 0; width: 2px; margin-left: -1px; background: var(--cut); }
.playhead { z-index: 4; top: 0; bottom: 0; width: 2px; background: var(--primary); box-shadow: 0 0 8px var(--primary); }

.tile {
  top: 0.5rem;
  bottom: 0.5rem;
  overflow: hidden;
  border-radius: 4px;
  background: #1b1f27;
  color: #a4abb8;
  font-size: 0.78rem;
  line-height: 1.25;
  box-shadow: inset 0 0 0 1px #2c323e;
}

.tile.faulty { box-shadow: inset 0 0 0 1px #7a3f3c; }
.tile[data-role="lender"] { background: #2b3140; color: #e6e9ef; box-shadow: inset 0 0 0 1px #69748c; }
.tile[data-role="subject"] { z-index: 1; background: #163526e6; color: #fff; box-shadow: inset 0 0 0 1.5px var(--gain); }
.tile[data-role="subject"].faulty { background: #451f1ed9; box-shadow: inset 0 0 0 1.5px var(--fault); }

/* The border still shows where a tile is too narrow for the word. */
.waived { border: 1.5px dashed var(--warning); }
.tile.waived[data-role] { background: #2a2417; box-shadow: none; }

/* Whatever doesn't fit wraps out of sight, so that nothing shows half cut off. */
.heading {
  display: flex;
  flex-wrap: wrap;
  gap: 0.5rem;
  height: 1.2rem;
  overflow: hidden;
  padding: 0.25rem 0.2rem 0 0.45rem;
  font-size: 0.68rem;
  white-space: nowrap;
}

.heading em { color: var(--warning); font-style: normal; }
.heading span { opacity: 0.8; }
.words { overflow: hidden; padding: 0 0.3rem 0 0.45rem; text-overflow: ellipsis; white-space: pre; }

/* Time that's gained is marked below the subtitles, and time that's given up above them. */
.gained, .given { height: 0.25rem; border-radius: 2px; }
.gained { bottom: 0.12rem; background: var(--gain); }
.given { top: 0.12rem; background: #8591ab; }

.trouble {
  z-index: 2;
  top: 0.5rem;
  bottom: 0.12rem;
  border-bottom: 0.28rem solid var(--fault);
  background: repeating-linear-gradient(135deg, #ff7a7040 0 2px, transparent 2px 7px);
}

.legend {
  display: flex;
  flex-wrap: wrap;
  gap: 0.25rem 1.25rem;
  margin: 0.9rem 0 0;
  padding: 0 0.75rem;
  color: var(--muted-foreground);
  font-size: 0.78rem;
  list-style: none;
}

.legend li { display: flex; gap: 0.4rem; align-items: center; margin: 0; }
.legend span { z-index: auto; width: 1.1rem; }
.legend .cut { width: 2px; height: 0.9rem; }
.legend .trouble, .legend .waived { height: 0.9rem; }

@container (max-width: 40rem) {
  .tick:nth-child(even) { display: none; }
}
