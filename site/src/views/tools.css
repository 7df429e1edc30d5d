.segmented { display: flex }
.segmented button { flex: 1; padding-inline: 0.3rem }

/* There's room for two lines, so that the buttons below don't jump. */
p { min-height: 2.6em; margin: 0.35rem 0 0; font-size: 0.85rem; line-height: 1.3 }

.aim { fill: #fff6; stroke: var(--ink); stroke-width: 2 }
.held { fill: #2a6ee0; stroke: #fff; stroke-width: 4 }
.ghostly { opacity: 0.5 }

.house-name {
  fill: var(--ink);
  stroke: #fff;
  stroke-width: 5;
  stroke-linejoin: round;
  paint-order: stroke;
  font-size: 19px;
  font-weight: 700;
  text-anchor: middle;
  dominant-baseline: central;
}
