.details { display: grid; grid-template-columns: 1fr auto; gap: 0.6rem }
.details > * { margin: 0; min-width: 0 }

.ending { display: flex; gap: 0.35rem }
.ending .primary { flex: 1 }
p { font-size: 0.85rem; line-height: 1.3 }
