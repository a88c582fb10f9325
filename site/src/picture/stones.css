.tick { fill: #fff; opacity: 0.5; }

.ripple { fill: var(--deep); fill-opacity: 0.45; stroke: #fff; stroke-opacity: 0.55; stroke-width: 1.5; }
.side { fill: #7f7d87; }
.top { fill: #d3cfcb; }
.moss .side, .sunken .side { fill: #46574a; }
.cap { fill: #86d13f; }
.tufts { fill: none; stroke: #b4ec62; stroke-width: 2.2; stroke-linecap: round; }

.rock { transition: translate 700ms ease-in, opacity 700ms ease-in; }
.sunken .rock { translate: 0 12px; opacity: 0.13; }
.sunken .ripple { fill-opacity: 0; stroke-dasharray: 4 5; }

.gap path { fill: none; stroke: #fff; stroke-opacity: 0.45; stroke-width: 1.5; stroke-linejoin: round; }
.gap text { fill: #fff; font-size: 18px; font-weight: 700; text-anchor: middle; }

/* The picture is drawn small on a phone, so its numbers are drawn large. */
@container (max-width: 38rem) or (max-height: 22rem) {
  .gap text { font-size: 30px; }
}
