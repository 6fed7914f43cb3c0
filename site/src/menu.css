.tools { display: flex; justify-self: end; gap: 0.4rem; }

button {
  min-width: 2.6rem;
  min-height: 2.6rem;
  padding-inline: 0.75rem;
  border: 1px solid rgb(255 255 255 / 0.4);
  border-radius: 2rem;
  background: rgb(6 60 80 / 0.35);
  color: white;
  outline-color: white;
}

button:hover { background: rgb(6 60 80 / 0.7); }

/* On a phone the label is left for screen readers alone. */
@media (width < 46rem) {
  span { position: absolute; width: 1px; overflow: hidden; clip-path: inset(50%); }
}
