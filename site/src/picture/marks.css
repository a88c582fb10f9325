.diamond { fill: #ff4fc3; stroke: #fff; stroke-width: var(--outline, 2); stroke-linejoin: round; vector-effect: non-scaling-stroke; }
.marked .diamond { fill-opacity: 0.45; stroke-width: 3; }

.diamond-icon { display: inline-block; flex: none; width: 1.3em; height: 1.3em; vertical-align: -0.3em; }
.diamond-icon .diamond { stroke: currentColor; stroke-width: 1.5; }

/* --away is in the view box's units. --beyond is how far past the edge that is, on the screen. While
   it's negative the stone is in view, and the pointer is pushed out of the picture. */
.pointer {
  --beyond: calc(var(--away) * var(--scale) - 50cqw);
  --inset: clamp(-5rem, 1000 * var(--beyond), 0.25rem);
  position: absolute;
  bottom: calc(120 * var(--scale));
  display: flex;
  align-items: center;
  padding: 0.15rem 0.3rem;
  color: #fff;
  background: var(--ink);
  border-radius: 2rem;
}

.to-left { left: var(--inset); }
.to-right { right: var(--inset); }
