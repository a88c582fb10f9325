/* It hangs from the top, so that nothing moves under a finger as it grows. Only the work scrolls, so
   the verdict stays in view. */
.builder {
  --edge: 1.25rem;
  --top: clamp(0.5rem, 50dvh - 20rem, 8rem);
  width: 52rem;
  max-width: calc(100vw - 1rem);
  max-height: calc(100dvh - var(--top) - 0.5rem);
  margin-top: var(--top);
  padding: var(--edge);
}

.builder[open] { display: flex; flex-direction: column; gap: 0.5rem; }
.builder > * { margin-block: 0; }

.work { display: grid; gap: 0.75rem; min-height: 0; margin-inline: calc(-1 * var(--edge)); padding: 0.25rem var(--edge); overflow-y: auto; }
.work p { margin: 0; font-size: 0.85rem; }

.fields { display: flex; flex-wrap: wrap; gap: 0.5rem 1rem; }
label { display: flex; flex: 1 1 14rem; gap: 0.5rem; align-items: center; margin: 0; }
input { flex: 1; min-width: 0; }
.width { display: flex; align-items: center; }
.width button { touch-action: manipulation; }
output { min-width: 5.2rem; font-weight: 700; text-align: center; }

footer { display: flex; flex-wrap: wrap; gap: 0.4rem 1rem; align-items: center; padding-top: 0.5rem; border-top: 1px solid var(--border); }
.verdict { flex: 1 1 16rem; min-height: 4rem; overflow-wrap: anywhere; }
.verdict h3 { margin: 0; font-size: 1.1rem; font-weight: 900; }
.verdict p { display: flex; gap: 0.35rem; margin: 0.1rem 0 0; font-size: 0.85rem; line-height: 1.3; }
.warning, .danger { font-weight: 700; }

@media (max-width: 44rem), (max-height: 30rem) {
  .builder { --edge: 0.75rem; padding-block: 0.5rem; }
  .builder[open] { gap: 0.25rem; }
  .builder h2 { font-size: 1.1rem; }
  .verdict h3 { font-size: 1rem; }
  .verdict p { font-size: 0.8rem; }
}
