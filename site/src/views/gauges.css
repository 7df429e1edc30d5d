rect { fill: var(--pigment) }
.frame { fill: var(--ink) }

text {
  fill: var(--on-pigment);
  font-size: 17px;
  font-weight: 700;
  text-anchor: middle;
  dominant-baseline: central;
}

.chosen .frame { stroke: #fff; stroke-width: 3 }

.amounts { display: flex; flex-wrap: wrap; gap: 0.25rem; font: inherit }

.amounts span {
  display: flex;
  padding: 0.15rem 0.5rem;
  border-radius: 6px;
  background: var(--pigment);
  color: var(--on-pigment);
}
