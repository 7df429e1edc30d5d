.sheets { display: flex; justify-content: space-between }
.tiles { display: grid; grid-template-columns: repeat(auto-fill, minmax(8.6rem, 1fr)); gap: 0.6rem }

/* The last sheet may be short, and the buttons shouldn't jump from under the pointer. */
.sheets + .tiles { min-height: 29rem; align-content: start }

.tile {
  display: flex;
  flex-direction: column;
  align-items: stretch;
  justify-content: start;
  gap: 0;
  padding: 0 0 0.45rem;
  overflow: hidden;
  border: 1px solid var(--border);
  border-radius: var(--radius);
  text-align: center;
}

.tile:hover { border-color: var(--primary) }
.tile[aria-current=true] { box-shadow: 0 0 0 2px var(--primary) }

.tile svg { width: 100%; height: auto; margin-bottom: 0.35rem; background: #c6cad1 }
.hill { fill: #e0e1e3 }
.solved svg { background: #b4ddf7 }
.solved .hill { fill: #cfe6aa }

strong { font-size: 0.85rem; white-space: pre-wrap; overflow-wrap: anywhere }
small { color: var(--muted-foreground) }
.starred { color: light-dark(#8f6400, #f2c14b); font-weight: 700 }

.made { outline: none }
.made h3 { margin: 0 0 0.5rem; font: 700 1.2rem var(--font-heading) }
.made p { margin: 0 }
.made-town { display: grid; grid-template: 1fr auto / 1fr auto; row-gap: 0.2rem }
.made-town .tile { grid-column: 1 / -1 }
