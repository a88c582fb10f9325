/* The columns are in proportion to their times, so the needle is over whichever window is open. */
.meter {
  position: relative;
  display: grid;
  grid-template-columns: minmax(0, 1.6fr) repeat(3, minmax(0, 1fr));
  gap: 0;
  align-items: stretch;
  width: 100%;
  height: 5.5rem;
  padding: 0;
  overflow: hidden;
  color: #fff;
  background: var(--ink);
  border: 4px solid var(--ink);
  border-radius: 18px;
  cursor: pointer;
  touch-action: manipulation;
  user-select: none;
  -webkit-user-select: none;
}

.lead-in, .window { display: grid; place-content: center; padding-bottom: 0.7rem; text-align: center; line-height: 1.1; }
small, b { z-index: 1; }
small { font-size: 0.8rem; font-weight: 700; letter-spacing: 0.04em; color: inherit; text-transform: uppercase; }
b { font-size: 2.1rem; font-weight: 800; }

.window { color: var(--press); background: color-mix(in srgb, var(--press) 20%, var(--ink)); }
.window.lit { color: var(--ink); background: var(--press); }
.window.chosen { box-shadow: inset 0 0 0 4px #fff; }
.window.late { border-radius: 0 14px 14px 0; }

.needle {
  position: absolute;
  inset-block: 0;
  width: 6px;
  translate: -50%;
  background: #fff;
}

/* On its way to the windows, it passes beneath the stride's number, which is white too. */
.needle.coming { top: 76%; }

@media (max-width: 60rem), (max-height: 30rem) {
  small { font-size: 0.68rem; letter-spacing: 0; }
}

/* The meter makes room for the warning of a failed save, since the creek has none to spare. */
@media (max-width: 44rem) and (orientation: portrait) {
  .meter:has(+ :global(.unsaved)) { height: 3.5rem; }
  .meter:has(+ :global(.unsaved)) b { font-size: 1.3rem; }
}

@media (orientation: landscape) and ((max-width: 44rem) or (max-height: 30rem)) {
  .meter { height: 3.5rem; border-width: 3px; border-radius: 14px; }
  .window.chosen { box-shadow: inset 0 0 0 2px #fff; }
  .window.late { border-radius: 0 11px 11px 0; }
  .lead-in, .window { padding-bottom: 0.55rem; }
  b { font-size: 1.3rem; }
  .needle.coming { top: 78%; }
}
