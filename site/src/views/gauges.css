rect { fill: var(--pigment) }
.frame { fill: var(--ink) }

text {
  fill: var(--on-pigment);
  font-size: 17px;
  font-weight: 700;
  text-anchor: middle;
  dominant-baseline: central;
}
