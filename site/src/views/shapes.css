.shape {
  fill: var(--shape-fill, var(--pigment));
  stroke: var(--shape-edge, var(--ink));
  stroke-width: 2;
  stroke-linejoin: round;
}

svg { flex: none; width: 1.2em; height: 1.2em }
