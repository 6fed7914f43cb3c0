p { margin: 0; font-size: 0.98rem; }
ul { display: grid; gap: 0.9rem; margin: 0.5rem 0; padding: 0; }
li { display: grid; grid-template-columns: auto 1fr; align-items: center; gap: 1rem; }
li > :global(svg) { width: 2.2rem; height: 2.2rem; color: var(--sea); }
