.scene { position: absolute; inset: auto 0 0; width: 100%; height: calc(420 * var(--scale)); max-width: none; overflow: visible; }

.dog { transition: translate 700ms ease-in-out; }
.phantom { opacity: 0.7; filter: grayscale(1) brightness(1.7); }
.shadow { fill: #000; opacity: 0.2; }

/* In a high bounce the toolbar could hide the words, so they step down and ahead of the child. */
.callout {
  --drop: max(0px, 76px - var(--y));
  translate: calc(var(--heading) * min(8 * var(--drop), 105px)) var(--drop);
  fill: var(--ink);
  stroke: #fff;
  stroke-width: 5;
  stroke-linejoin: round;
  paint-order: stroke;
  font-size: 20px;
  font-weight: 800;
  text-anchor: middle;
}

@container (max-width: 38rem) or (max-height: 22rem) {
  .callout { font-size: 30px; }
}

.foam { fill: none; stroke: #fff; stroke-width: 4; stroke-dasharray: 14 7; stroke-linecap: round; }
.wave { fill: none; stroke: #fff; stroke-width: 3; animation: spread 1200ms ease-out forwards; }
.drop { fill: #e6f8ff; animation: spray 800ms cubic-bezier(0.1, 0.7, 0.4, 1) forwards; }
.splash g:nth-child(even) .drop { --height: -80px; }

@keyframes spread { from { scale: 0.2; } to { opacity: 0; } }
@keyframes spray { 70% { opacity: 1; } to { translate: 0 var(--height, -125px); opacity: 0; scale: 0.6; } }
