.piston, .spring, .frame, .grips, .leg, .arm, .stripe, .mouth, .handle, .lid, .tail, .collar {
  fill: none;
  stroke-linecap: round;
  stroke-linejoin: round;
}

.piston { stroke: #c5ccd3; stroke-width: 3; }
.spring { stroke: #3f4854; stroke-width: 2; }
.rubber, .eye { fill: #2b2530; }
.frame { stroke: #d92d4b; stroke-width: 6; }
.grips { stroke: #2b2530; stroke-width: 4; }

.leg { stroke: #2f4b8f; stroke-width: 9; }
.boot { fill: #e5484d; }
.coat { fill: #ffc93c; }
.arm { stroke: #f0a91c; stroke-width: 8; }
.skin { fill: #dc9c6e; }
.cheek { fill: #e2705f; opacity: 0.55; }
.hair { fill: #40271c; }
.helmet { fill: #7048c8; }
.stripe { stroke: #fff; stroke-width: 2.5; opacity: 0.7; }
.mouth { stroke: #2b2530; stroke-width: 1.4; }

.tin { fill: #e5484d; }
.handle { stroke: #2b2530; stroke-width: 2.5; }
.lid { stroke: #a82733; stroke-width: 1.5; stroke-linecap: butt; }
.clasp { fill: #fff3c9; }

.fur { fill: #cf8a45; }
.dark-fur { fill: #9a5c2a; }
.bib { fill: #fff3df; }
.collar { stroke: #2f4b8f; stroke-width: 4; }
.tail { stroke: #cf8a45; stroke-width: 7; transform-origin: 24px -10px; }

@media (prefers-reduced-motion: no-preference) {
  .tail { animation: wag 220ms ease-in-out infinite alternate; }
}

@keyframes wag { to { rotate: 22deg; } }
