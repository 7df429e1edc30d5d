.victory {
  display: flex;
  gap: 0.6rem;
  align-items: center;
  justify-content: space-between;
  padding: 0.55rem 0.7rem;
  border-radius: var(--radius);
  background: linear-gradient(100deg, #ffd2c9, #fff0b0, #cdeec4, #c9defc);
  color: var(--ink);
}

h3 { margin: 0; font: 700 1.15rem/1.2 var(--font-heading) }
p { margin: 0; font-size: 0.82rem; line-height: 1.3 }
button { flex: none }

@media (prefers-reduced-motion: no-preference) {
  .victory { animation: arrive 0.5s cubic-bezier(0.3, 1.5, 0.6, 1) }
}

@keyframes arrive { from { opacity: 0; scale: 0.85 } }
