.scene { position: absolute; inset: 0; width: 100%; height: 100%; max-width: none; }

.dog { transition: translate 700ms ease-in-out; }
.phantom { opacity: 0.7; filter: grayscale(1) brightness(1.7); }
.shadow { fill: #000; opacity: 0.2; }

.callout {
  fill: var(--ink);
  stroke: #fff;
  stroke-width: 5;
  stroke-linejoin: round;
  paint-order: stroke;
  font-size: 20px;
  font-weight: 800;
  text-anchor: middle;
}

@container (max-width: 38rem) or (max-height: 22rem) {
  .callout { font-size: 29px; }
}

/* Here the toolbar is over the top of the picture, and would hide the words in a high bounce. */
@media (orientation: landscape) and (max-height: 30rem) {
  .callout { translate: 0 max(0px, 125px - var(--y)); }
}

.foam { fill: none; stroke: #fff; stroke-width: 4; stroke-dasharray: 14 7; stroke-linecap: round; }
.wave { fill: none; stroke: #fff; stroke-width: 3; animation: spread 1200ms ease-out forwards; }
.drop { fill: #e6f8ff; animation: spray 800ms cubic-bezier(0.1, 0.7, 0.4, 1) forwards; }
.splash g:nth-child(even) .drop { --height: -80px; }

@keyframes spread { from { scale: 0.2; } to { opacity: 0; } }
@keyframes spray { 70% { opacity: 1; } to { translate: 0 var(--height, -125px); opacity: 0; scale: 0.6; } }
