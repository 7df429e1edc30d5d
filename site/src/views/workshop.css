.details { display: grid; grid-template-columns: 1fr auto; gap: 0.6rem }
.details > * { margin: 0; min-width: 0 }
