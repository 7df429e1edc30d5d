rect { fill: var(--pigment) }
.frame { fill: var(--ink) }

text {
  fill: var(--on-pigment);
  font-size: 17px;
  font-weight: 700;
  text-anchor: middle;
  dominant-baseline: central;
}

.chosen .frame { stroke: #fff; stroke-width: 6; paint-order: stroke }

.amounts {
  display: flex;
  flex-wrap: wrap;
  gap: 0.25rem;
  padding: 0.25rem;
  border-radius: var(--radius);
  background: var(--ink);
  box-shadow: 0 0 0 2px #fff, 0 4px 14px #0007;
  font: inherit;
}

.amounts span {
  --shape-fill: var(--on-pigment);
  --shape-edge: none;
  display: flex;
  gap: 0.25rem;
  align-items: center;
  padding: 0.15rem 0.5rem;
  border-radius: 6px;
  background: var(--pigment);
  color: var(--on-pigment);
}
