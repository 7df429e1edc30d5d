.rules { display: grid; grid-template-columns: repeat(auto-fit, minmax(8.5rem, 1fr)); gap: 0.8rem }

figure { margin: 0 }
figcaption { margin-top: 0.3rem; color: inherit; font-size: 0.85rem; text-align: center }

svg {
  width: 100%;
  padding: 0.8rem;
  border-radius: var(--radius);
  background: #dcdddf;
  fill: none;
  stroke-linecap: round;
  stroke-linejoin: round;
}

.legend { display: flex; flex-wrap: wrap; gap: 0.3rem 1.2rem; padding: 0; list-style: none }
.legend li { display: flex; gap: 0.35rem; align-items: center; margin: 0 }

h3 { margin-bottom: 0; font: 700 1.2rem var(--font-heading) }
