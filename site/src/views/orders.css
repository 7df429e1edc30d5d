ul { display: grid; gap: 0.35rem; margin: 0; padding: 0; list-style: none }
p { margin: 0; font-size: 0.82rem; line-height: 1.3 }

.order {
  display: grid;
  grid-template-columns: 2.4rem 1fr;
  gap: 0.7rem;
  align-items: center;
  min-height: 4.1rem;
  margin: 0;
  padding: 0.3rem 0.7rem;
  border: 1px solid var(--border);
  border-radius: var(--radius);
  background: light-dark(#fff, #25272e);
}

svg { stroke: var(--ink); stroke-width: 1.5; stroke-linejoin: round }

.title { display: flex; justify-content: space-between; align-items: baseline }
.title strong { font-size: 0.95rem }
.wants, .tally { color: var(--muted-foreground) }
.tally { text-align: center }

.verdict { font-weight: 700; color: light-dark(#a8420c, #f7a976) }
.satisfied { border-color: #1f8a4799 }
.satisfied .verdict { color: light-dark(#18743a, #74d69a) }
