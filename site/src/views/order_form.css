form {
  grid-column: 1 / -1;
  display: grid;
  grid-template-columns: repeat(4, minmax(0, 1fr));
  gap: 0.35rem;
  margin: 0 0 0.3rem;
}

form > * { margin: 0 }
label { gap: 0.1rem; font-size: 0.82rem }
span { display: flex; gap: 0.2rem; align-items: center }
input { min-width: 0; padding-inline: 0.5rem }
button { grid-column: span 2; width: auto; justify-self: stretch; padding-inline: 0.3rem }
