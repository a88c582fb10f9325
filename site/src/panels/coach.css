/* It keeps one height, so that the creek doesn't jump when the words change. */
.coach { display: grid; gap: 0.55rem; align-content: center; min-height: 8rem; }

h2 { margin: 0 0 0.2rem; font-size: 1.25rem; font-weight: 800; line-height: 1.35; }
p { margin: 0; font-size: 1rem; line-height: 1.4; color: var(--muted-foreground); }
.tally { font-size: 0.85rem; font-weight: 700; color: var(--primary-text); }
.legend { display: flex; gap: 0.3rem; margin-top: 0.15rem; font-size: 0.9rem; line-height: 1.3; color: var(--foreground); }
kbd { font-size: 0.8em; }
mark { padding: 0.05em 0.4em; font-weight: 800; color: var(--ink); background: var(--press); border-radius: 0.4em; }

@media (max-width: 60rem), (max-height: 30rem) {
  h2 { font-size: 1rem; }
  p { font-size: 0.9rem; }
  .legend { font-size: 0.75rem; }
  .row { gap: 0.35rem; }
  button { padding-inline: 0.5rem; font-size: 0.8rem; }
}

@media (orientation: landscape) and ((max-width: 44rem) or (max-height: 30rem)) {
  .coach { gap: 0.35rem; }
  button { flex-grow: 1; min-height: 2.25rem; padding-inline: 0.3rem; }
  button.primary { flex-basis: 100%; }
  h2 { font-size: 0.9rem; line-height: 1.25; }
  p { font-size: 0.8rem; line-height: 1.3; }
}
