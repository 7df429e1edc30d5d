.panel { grid-area: panel; display: flex; flex-direction: column; gap: 0.75rem }
.panel > * { margin: 0 }

/* The news of a win stays in sight, even if its place is below the bottom of a phone. */
[role=status] { position: sticky; bottom: 0.5rem }
[role=status]:empty { position: absolute }

.main-button { min-height: 3rem; font-size: 1.1rem }

.tools { display: flex; gap: 0.35rem }
.tools button { flex: 1; padding-inline: 0.4rem }

.supply p { display: flex; justify-content: space-between; margin: 0 0 0.3rem }
.lengths { display: flex; gap: 3px }
.lengths span { flex: 1; height: 10px; border-radius: 3px; box-shadow: inset 0 0 0 1.5px var(--length); --length: #8a8e96 }
.lengths .within-par { --length: #d99a06 }
.lengths .used { background: var(--length) }
