h3 { margin: 0.5rem 0 0; font: 600 1.1rem var(--font-heading); color: var(--sea); }
p { margin: 0; }

.coves { display: grid; grid-template-columns: repeat(3, 1fr); gap: 0.4rem; }
.coves.open { grid-template-columns: 1fr 1fr; }

button {
  justify-content: space-between;
  height: auto;
  min-height: 2.75rem;
  border: 1px solid #e0c391;
  background: #faedcd;
  color: var(--ink);
  text-align: start;
  white-space: normal;
}

button:hover { border-color: var(--ink); }
button[aria-current="true"] { border-color: var(--sea); background: #d5f0ec; }

/* A name is shown as it was typed, and may have no space to break at. */
.own span[dir] { overflow: hidden; overflow-wrap: anywhere; white-space: pre-wrap; }

.prize { display: grid; flex: none; place-items: center; width: 1.2rem; height: 1.2rem; color: var(--sea); }

.pearl {
  border-radius: 50%;
  background: radial-gradient(circle at 35% 30%, white 15%, #ecdcf0 50%, #9db4cf);
  box-shadow: 0 1px 3px rgb(74 52 24 / 0.6);
}

@media (width < 46rem) {
  .coves { grid-template-columns: 1fr 1fr; }
}
