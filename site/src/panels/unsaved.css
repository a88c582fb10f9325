.unsaved { display: flex; flex: none; align-items: center; color: var(--ink); background: #ffe3a3; border-radius: 10px; }
p { flex: 1; margin: 0; padding-inline-start: 0.6rem; font-size: 0.85rem; line-height: 1.15; }
button { display: grid; flex: none; place-content: center; width: 2rem; height: 2rem; min-height: 0; padding: 0; cursor: pointer; }

@media (max-width: 60rem), (max-height: 30rem) {
  p { font-size: 0.75rem; }
}

@media (prefers-reduced-motion: no-preference) {
  p { animation: appear 400ms; }
}

@keyframes appear { from { opacity: 0.2; } }
