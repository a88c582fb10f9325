.star { display: inline-flex; color: var(--muted-foreground); opacity: 0.55; }
.star.won { color: #c98a00; opacity: 1; }
.star.won :global(svg), .star.won :global(path) { fill: #ffd23f; }
.star :global(svg) { width: 1em; height: 1em; stroke-width: 1.5; }

ul { display: grid; grid-template-columns: repeat(3, 1fr); gap: 0.6rem; margin: 0; padding: 0; list-style: none; }
li { display: grid; align-content: start; justify-items: center; margin: 0; }
li b { font-size: min(1em, 3.3vw); }
li .star { font-size: clamp(1.6rem, 7dvh, 3.2rem); }
li:nth-child(2) .star { animation-delay: 150ms; }
li:nth-child(3) .star { animation-delay: 300ms; }

@media (prefers-reduced-motion: no-preference) {
  li .star.won { animation-name: pop; animation-duration: 450ms; animation-fill-mode: backwards; }
}

@keyframes pop { from { scale: 0; rotate: -60deg; } 70% { scale: 1.25; } }
