/* The row wraps, so that the widest creek can be seen whole where there's room. */
.spots { display: grid; grid-template-columns: repeat(auto-fill, minmax(2.75rem, 1fr)); row-gap: 0.5rem; }
.place { position: relative; min-width: 0; }

.face {
  display: grid;
  gap: 0;
  place-items: center;
  width: calc(100% - 2px);
  min-width: 0;
  height: 3rem;
  margin-inline: 1px;
  padding: 2px;
  font-size: 0.75rem;
  line-height: 1.1;
  color: #fff;
  text-align: center;
  background: #1565a5;
  border-radius: 8px;
  touch-action: manipulation;
  scroll-margin-block: 0.5rem 1.3rem;
}

button.face { cursor: pointer; }
button.face:hover { background: #1d76b8; }
button.face:focus-visible { position: relative; z-index: 1; }
.face svg { width: 100%; height: 1.7rem; }
.bank { font-size: 0.7rem; font-weight: 700; color: var(--ink); background: #8fcb62; }
.marked .face { box-shadow: inset 0 0 0 3px #ffd23f; }

.mark { display: inline-grid; flex: none; place-items: center; width: 1.2rem; height: 1.2rem; color: var(--ink); background: #ffd23f; border-radius: 50%; }
.mark :global(svg) { width: 0.8rem; height: 0.8rem; stroke-width: 2.5; }
.place .mark { position: absolute; top: -0.4rem; right: -0.2rem; z-index: 2; pointer-events: none; }

/* A line runs from bank to bank, with a tick beneath each spot that bears weight. */
.ruler {
  --line: linear-gradient(var(--muted-foreground) 0 0);
  position: relative;
  display: block;
  height: 1.2rem;
  background: var(--line) var(--side, 50%) 50% / var(--length, 100%) 1px no-repeat, var(--line) 50% 0 / var(--tick, 0) 50% no-repeat;
}

.stop { --tick: 2px; }
.place:first-child { --side: 100%; --length: 50%; }
.place:last-child { --side: 0%; --length: 50%; }
.ruler small { position: absolute; left: 50%; z-index: 1; padding-inline: 0.2rem; font-size: 0.8rem; font-weight: 700; line-height: 1.2rem; color: var(--foreground); background: var(--popover); translate: -50%; }
.ruler .odd { left: 100%; }
