.map { container-type: inline-size; overflow: hidden; background: var(--grass); border-radius: 14px; }
.map > svg { display: block; width: 100%; height: 60px; }
svg svg { overflow: visible; }

.water { fill: var(--deep); }
.spot { r: min(9px, 0.46 * var(--unit)); }
.spot.water { r: min(1.3px, 0.1 * var(--unit)); fill: #fff; opacity: 0.5; }
.spot.bank { r: 1.6px; opacity: 0.25; }
.stone { fill: #e4e0dc; }
.moss { fill: #86d13f; stroke: #86d13f; stroke-width: 2; stroke-dasharray: 1.5 2; }
.sunken { fill: none; stroke: #fff; stroke-opacity: 0.6; stroke-dasharray: 2 2; }

text { fill: #fff; font-size: clamp(9px, 1.9cqw, 13px); font-weight: 700; text-anchor: middle; }
