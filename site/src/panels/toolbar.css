header {
  position: absolute;
  inset: 0 0 auto;
  z-index: 4;
  display: flex;
  gap: 0.5rem 0.7rem;
  align-items: center;
  padding: 0.75rem 1.25rem;
  pointer-events: none;
}

h1 { margin: 0; font-size: 1.9rem; font-weight: 900; line-height: 1; color: var(--title, var(--ink)); }
h1 small { font-size: 0.55em; font-weight: 800; color: inherit; }

.level, .tools { background: #fff; border-radius: 2rem; box-shadow: 0 2px 8px #23274126; pointer-events: auto; }
.level { height: 2.5rem; padding-inline: 0.9rem; font-size: 0.95rem; font-weight: 700; color: var(--ink); border: 0; }

/* A long name is cut short, so that it can't push the buttons onto another row or off the screen. */
.level { flex: 0 1 auto; min-width: 0; max-width: 100%; }
.level span { overflow: hidden; text-overflow: ellipsis; white-space: nowrap; }
h1, .tools { flex: none; }

.level b { color: #176b87; }

/* The sign of a swap goes beneath the name, where a long name can't crowd it out. */
.level div { display: grid; min-width: 0; text-align: start; }
.level div:has(small) { line-height: 1.2; }
.level small { display: flex; gap: 0.25em; align-items: center; font-size: 0.75rem; font-weight: 800; color: #176b87; }
.level small :global(svg) { width: 1em; height: 1em; }

.tools { display: flex; padding: 2px; }
.paces { margin-inline-start: auto; }
.icon { width: 2.25rem; height: 2.25rem; color: var(--ink); background: none; border: 0; border-radius: 50%; }
.icon :global(svg) { width: 1.2rem; height: 1.2rem; }
.icon:hover { background: #23274118; }
.icon[aria-pressed="true"] { color: #fff; background: var(--ink); }

/* A narrow window has the title and the creek on one row, and the buttons on the next. */
@media (max-width: 52rem) and (orientation: portrait) {
  header { display: grid; grid-template-columns: auto minmax(0, 1fr); padding: 0.6rem; }
  h1 small { display: block; font-size: 0.42em; }
  .level { padding-inline: 0.6rem; font-size: min(0.95rem, 3.7vw); }
  .level, .tools { justify-self: end; }
  .paces { justify-self: start; margin: 0; }
}

@media (max-width: 52rem) and (orientation: landscape), (max-height: 30rem) {
  header { gap: 0.4rem; padding: 0.25rem 0.5rem; }
  .level { height: 2.25rem; padding-inline: 0.7rem; font-size: 0.85rem; }
  .icon { width: 2rem; height: 2rem; }
  button { min-height: 0; }
  h1 { font-size: 1.3rem; }
  h1 small { display: none; }
}
