.map { container-type: inline-size; overflow: hidden; background: var(--grass); border-radius: 14px; }
.map > svg { display: block; width: 100%; height: 60px; }
svg svg { overflow: visible; }

.water { fill: var(--deep); }

/* Stones that are side by side keep 2px of water between them, and on a narrow map they stand tall. */
.spot {
  --fringe: clamp(0px, 0.2 * var(--unit) - 1.2px, 2px);
  --half-width: min(9px, (var(--unit) - 2px - var(--fringe)) / 2);
  rx: var(--half-width);
  ry: max(4px, var(--half-width));
}

.spot.water { rx: min(1.3px, 0.1 * var(--unit)); ry: auto; fill: #fff; opacity: 0.5; }
.spot.bank { rx: 1.6px; ry: auto; opacity: 0.25; }
.stone { fill: #e4e0dc; }
.spot.moss, .spot.sunken { ry: max(6.5px, var(--half-width)); }
.moss { fill: #86d13f; stroke: #86d13f; stroke-width: var(--fringe); stroke-dasharray: 1.5 2; }
.sunken { fill: none; stroke: #fff; stroke-opacity: 0.6; stroke-dasharray: 2 2; }

text { fill: #fff; font-size: clamp(11px, 1.9cqw, 13px); font-weight: 700; text-anchor: middle; }

@container (max-width: 44rem) {
  text { font-size: 11px; translate: 0 -8px; }
  text.lowered { translate: 0 5px; }
  .marked g { scale: 0.28 0.75; --outline: 1; }
}
