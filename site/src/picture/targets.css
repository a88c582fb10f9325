.ring, .flight { fill: none; stroke: var(--press); stroke-linecap: round; }
.ring { stroke-width: 2.5; opacity: 0.8; }
.lit .ring { stroke-width: 5; opacity: 1; }

.flight { stroke-width: 5; stroke-dasharray: 0 11; }
.chosen .flight { stroke-dasharray: none; stroke-width: 4; }

.pin { scale: 0.85; transition: scale 70ms; }
.pin path { fill: #fff; stroke: var(--press); stroke-width: 3; stroke-linejoin: round; }
.pin text { fill: var(--ink); font-size: 19px; font-weight: 800; text-anchor: middle; }
.lit .pin { scale: 1.3; }
.lit .pin path { fill: var(--press); stroke: #fff; }
