footer { display: grid; justify-items: center; gap: 0.3rem; padding: 0 0.75rem 1.1rem; }

/* There's room for the longest message, so that the labyrinth never shifts under a finger. */
p { align-content: center; max-width: 58rem; min-height: 2.9rem; margin: 0; font-size: 1.02rem; line-height: 1.35; text-align: center; text-wrap: balance; }
strong { font: 700 1.45rem/1.1 var(--font-heading); color: #0a5470; }

.buttons { display: flex; flex-wrap: wrap; justify-content: center; gap: 0.5rem; }
button { min-height: 2.75rem; padding-inline: 1rem; border-radius: 2rem; font-size: 0.95rem; touch-action: manipulation; }

/* Hint gives way to Next beach, which mustn't push the others aside. */
.lead { min-width: 8.4rem; }

button:not(.primary) { border: 1px solid #d3b47f; background: var(--paper); color: var(--ink); }
button:not(.primary, :disabled):hover { border-color: var(--ink); }

@media (width < 46rem) {
  p { min-height: 4.2rem; font-size: 0.95rem; }
  strong { display: block; }
  button { padding-inline: 0.75rem; }
}

/* Where four buttons share a narrow row, the lesser labels are left for screen readers alone. */
@media (width < 28rem) or ((height < 32rem) and (orientation: landscape)) {
  .crowded button:has(span) { min-width: 2.75rem; }
  .crowded span { position: absolute; width: 1px; overflow: hidden; clip-path: inset(50%); }
}
