.tray { display: flex; justify-content: center; gap: 0.25rem; width: 100%; height: 3rem; }

div > button {
  flex: 0 1 4.2rem;
  flex-direction: column;
  gap: 0.1rem;
  min-width: 0;
  height: 100%;
  padding: 0;
  border: 1px solid #d3b47f;
  border-radius: 0.7rem;
  background: var(--paper);
  color: var(--ink);
  font-size: 0.72rem;
  touch-action: manipulation;
}

div > button:hover { border-color: var(--ink); }
button[aria-pressed="true"] { border-color: #b87800; background: #ffe3a1; box-shadow: 0 0 0 2px #f0a818; }
button > :global(svg) { flex: none; width: 1.45rem; height: 1.45rem; }
.spent { opacity: 0.5; }

/* Four shells have eight buttons between them. */
.tray:has(> :nth-child(7)) { gap: 2px; }
.tray:has(> :nth-child(7)) button { font-size: min(0.72rem, 3vw); }

form.tray { align-items: center; gap: 0.5rem; max-width: 27rem; }
input { flex: 1; min-width: 0; height: 2.75rem; font-size: 1rem; }
form > button { align-self: center; height: 2.75rem; padding-inline: 1.25rem; border-radius: 2rem; font-size: 0.95rem; }
