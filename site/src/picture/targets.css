.ring, .flight { fill: none; stroke: var(--press); stroke-linecap: round; }
.ring { stroke-width: 2.5; opacity: 0.8; }
.lit .ring { stroke-width: 5; opacity: 1; }

.flight { stroke-width: 5; stroke-dasharray: 0 11; }
.chosen .flight { stroke-dasharray: none; stroke-width: 4; }

.pin { scale: 0.85; transition: scale 70ms; }
.pin > path { fill: #fff; stroke: var(--press); stroke-width: 3; stroke-linejoin: round; }
.pin text { fill: var(--ink); font-size: 19px; font-weight: 800; text-anchor: middle; }
.lit .pin { scale: 1.3; }
.lit .pin > path { fill: var(--press); stroke: #fff; }

.tick circle { fill: var(--good); stroke: #fff; stroke-width: 2; }
.tick path { fill: none; stroke: #fff; stroke-width: 3; stroke-linecap: round; stroke-linejoin: round; }

.trail, .cross { fill: none; stroke: #e5243f; stroke-linecap: round; }
.trail { stroke-width: 3; stroke-dasharray: 7 8; }
.cross { stroke: #ff5468; stroke-width: 6; }

@container (max-width: 38rem) or (max-height: 22rem) {
  .pin { scale: 1.45; }
  .pin text { font-size: 21px; }
  .lit .pin { scale: 1.85; }
}
