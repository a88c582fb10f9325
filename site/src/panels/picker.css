/* Only the choices scroll, so Close stays in view and never covers the one that has the focus. */
.picker { --edge: 1.5rem; width: 52rem; max-width: calc(100vw - 1.5rem); padding: var(--edge) var(--edge) 0; }
.picker[open] { display: flex; flex-direction: column; gap: 0.75rem; }
.picker > :global(*) { margin-block: 0; }
.choices { min-height: 0; margin-inline: calc(-1 * var(--edge)); padding: 0.25rem var(--edge) var(--edge); overflow-y: auto; }

ol {
  display: grid;
  grid-template-columns: repeat(auto-fill, minmax(14rem, 1fr));
  gap: 0.6rem;
  margin: 1rem 0 0;
  padding: 0;
  list-style: none;
}

li { margin: 0; }

.tile {
  display: grid;
  grid-template-columns: auto minmax(0, 1fr);
  gap: 0.1rem 0.7rem;
  align-items: center;
  justify-items: start;
  width: 100%;
  padding: 0.5rem;
  border: 2px solid var(--border);
  border-radius: 14px;
  cursor: pointer;
}

.tile:hover, .tile[aria-current="true"] { border-color: var(--primary); }

.view {
  display: grid;
  grid-row: span 2;
  place-items: end center;
  width: 3.4rem;
  height: 3.4rem;
  font-size: 1.15rem;
  font-weight: 800;
  color: #fff;
  background: linear-gradient(var(--sky), var(--haze) 32%, var(--bushes) 32% 46%, var(--deep) 46%);
  border-radius: 9px;
}

b { align-self: end; }
.stars { display: flex; gap: 0.15rem; align-self: start; font-size: 1.2rem; }
small { font-size: 0.8rem; }

.mine { margin-top: 1.25rem; outline: none; }
.mine header { display: flex; gap: 0.6rem; align-items: baseline; }
.mine h3 { margin: 0; font-size: 1.15rem; font-weight: 900; }
.mine ol, .mine p { margin: 0.5rem 0 0; }
.mine .view { padding-bottom: 0.3rem; }
.mine b { max-width: 100%; overflow: hidden; text-align: start; white-space: normal; overflow-wrap: anywhere; }
.mine .row { gap: 0.1rem; margin-top: 0.15rem; }
.mine textarea { width: 100%; min-height: 0; margin-top: 0.25rem; word-break: break-all; resize: none; }

@media (max-width: 34rem) {
  .ways-in > :global(button) { flex-grow: 1; }
}

@media (max-height: 30rem) {
  .picker { padding-top: 0.5rem; }
  .picker[open] { gap: 0.25rem; }
}
