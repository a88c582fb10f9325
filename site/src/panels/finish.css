.star { display: inline-flex; color: var(--muted-foreground); opacity: 0.55; }
.star.won { color: #c98a00; opacity: 1; }
.star.won :global(svg), .star.won :global(path) { fill: #ffd23f; }
.star :global(svg) { width: 1em; height: 1em; stroke-width: 1.5; }

ul { display: grid; grid-template-columns: repeat(3, 1fr); gap: 0.6rem; margin: 0; padding: 0; list-style: none; }
li { display: grid; align-content: start; justify-items: center; margin: 0; }
li b { font-size: min(1em, 3.3vw); }
li .star { font-size: clamp(1.6rem, 7dvh, 3.2rem); }
li:nth-child(2) .star { animation-delay: 150ms; }
li:nth-child(3) .star { animation-delay: 300ms; }

/* A built or swapped creek's buttons have more words, and may be three, but have no more height. */
.crowded { flex-wrap: nowrap; gap: 0.35rem; }
.crowded > :global(*) { flex: 0 1 auto; height: auto; padding: 0.2rem 0.6rem; font-size: 0.85rem; line-height: 1.15; white-space: normal; }

@media (prefers-reduced-motion: no-preference) {
  li .star.won { animation-name: pop; animation-duration: 450ms; animation-fill-mode: backwards; }
}

@keyframes pop { from { scale: 0; rotate: -60deg; } 70% { scale: 1.25; } }

/* Where the picture is drawn smaller, the child is nearer the middle, so the card steps aside. */
@media (width > 44rem) and ((max-width: 52rem) or (max-height: 48rem)) {
  .notice.finish { left: min(50% + 8rem, 100% - 14.75rem); }
}

/* A small window has no room over the creek, so the card covers the words and not the child. */
@media (max-width: 44rem) and (orientation: portrait) {
  .notice.finish { top: auto; bottom: 6.5rem; width: calc(100% - 1.2rem); gap: 0.5rem; padding-block: 0.8rem; }
}

@media (orientation: landscape) and ((max-width: 44rem) or (max-height: 30rem)) {
  .notice.finish {
    grid-area: words;
    inset: 0;
    align-content: center;
    width: auto;
    padding: 0.5rem;
    border-radius: 0;
    box-shadow: none;
    translate: none;
  }

  .notice.finish h2 { font-size: 1.2rem; }
  ul { grid-template-columns: auto; justify-content: center; gap: 0.3rem; }
  li { grid-template-columns: auto auto; column-gap: 0.6rem; place-content: start; place-items: center start; line-height: 1.1; }
  li .star { grid-row: span 2; font-size: 1.8rem; }
  .row { gap: 0.35rem; }
  button { padding-inline: 0.6rem; font-size: 0.85rem; }
  .crowded { flex-wrap: wrap; }
  .crowded > :global(*) { flex-grow: 1; padding-inline: 0.3rem; font-size: 0.8rem; }
  .crowded > :global(button) { min-height: 2.25rem; }
  .crowded .primary { flex-basis: 100%; }
}
