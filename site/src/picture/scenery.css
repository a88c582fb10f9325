/* The variables come from the level's light, in style.css. */
.sun { fill: var(--sun); }
.halo { fill: var(--sun); opacity: 0.25; }
.cloud { fill: #fff; opacity: var(--clouds); }
.far-hills { fill: var(--far-hills); }
.near-hills { fill: var(--near-hills); }
.pines { fill: var(--pines); }
.bushes, .crown { fill: var(--bushes); }
.crown { stroke: var(--pines); stroke-width: 3; }
.shallows { stop-color: var(--shallow); }
.depths { stop-color: var(--deep); }

.glints, .trail, .blades, .reeds, .bulrushes, .apples { fill: none; stroke-linecap: round; }
.glints { stroke: #fff; stroke-opacity: 0.16; stroke-width: 2.5; }

.grass { fill: var(--grass); stroke: var(--sand); stroke-width: 7; stroke-linejoin: round; paint-order: stroke; }
.trail { stroke: var(--sand); stroke-width: 22; }
.footprint { fill: #000; opacity: 0.16; }
.blades { stroke: var(--bushes); stroke-width: 2; }
.daisy { fill: #ffc93c; stroke: #fff; stroke-width: 3; }
.reeds { stroke: var(--pines); stroke-width: 3; }
.bulrushes { stroke: #7a4a26; stroke-width: 6; }

.wall { fill: #fbeed6; }
.roof { fill: #c2553f; }
.door { fill: #2f6f8f; }
.pane { fill: var(--pane); stroke: #8a6244; stroke-width: 2.5; }
.trunk { fill: #7a5234; }
.apples { stroke: #e5484d; stroke-width: 11; }

.duck { fill: #fffaf0; }
.beak { fill: #f59e2b; }
.fireflies { display: var(--fireflies, none); fill: #fff6a8; stroke: #fff6a844; stroke-width: 7; }

@media (prefers-reduced-motion: no-preference) {
  .glints { animation: drift 5s ease-in-out infinite alternate; }
  .ducks { animation: drift 7s ease-in-out infinite alternate-reverse; }
  .fireflies circle { animation: glimmer 2.6s ease-in-out infinite alternate; }
  .fireflies circle:nth-child(2n) { animation-duration: 3.7s; animation-delay: -2s; }
}

@keyframes drift { to { translate: 22px 3px; } }
@keyframes glimmer { to { translate: 9px -12px; opacity: 0.1; } }
