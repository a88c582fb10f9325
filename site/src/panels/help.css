.help { width: 42rem; max-width: calc(100vw - 1.5rem); font-size: 0.95rem; }

.windows { display: grid; grid-template-columns: repeat(3, 1fr); gap: 0.75rem; text-align: center; }
.windows dt { margin-bottom: 0.35rem; font-size: 1.1rem; }
.windows dd { margin: 0; }

@media (max-width: 34rem) {
  .windows { grid-template-columns: 1fr; gap: 0.4rem; text-align: start; }
  .windows div { display: grid; grid-template-columns: 5.6rem 1fr; }
}
