@import "stet/look";

@palette { color: #0f6f86; gray: warm }

:root {
  --font-heading: "Iowan Old Style", "Palatino Linotype", Palatino, Georgia, serif;
  --radius: 14px;
  --ink: #4a3418;
  --paper: #fffaf0;
  --sea: #0f6f86;
  background: #f6e5c0;
}

main {
  position: relative;
  isolation: isolate;
  display: grid;
  grid-template: auto minmax(15rem, 1fr) auto / minmax(0, 1fr);
  min-height: 100dvh;
  color: var(--ink);
}

canvas { position: absolute; inset: 0; z-index: -1; width: 100%; height: 100%; }

/* The sea is painted down to the bottom of this header. */
#sea {
  display: grid;
  grid-template-columns: 1fr auto 1fr;
  align-items: center;
  gap: 0.5rem 1rem;
  padding: 0.9rem 1.5rem 2.9rem;
  color: white;
}

#sea h1 {
  font: 600 0.72rem var(--font-sans);
  letter-spacing: 0.14em;
  text-transform: uppercase;
  color: #bfeaf0;
}

#sea hgroup h2 { margin: 0; font: 600 1.7rem/1.25 var(--font-heading); color: white; }

/* A name is shown as it was typed, and may have no space to break at. */
.made #sea hgroup h2 { max-height: 8lh; overflow: clip; overflow-clip-margin: 0.3em; overflow-wrap: anywhere; white-space: pre-wrap; }

.stage { position: relative; container-type: size; margin: 2.6rem 0.5rem 0; }

#board {
  position: absolute;
  inset: 0;
  margin: auto;
  --spot: min(100cqw / var(--columns), 100cqh / var(--rows), 9.5rem);
  width: calc(var(--spot) * var(--columns));
  height: calc(var(--spot) * var(--rows));
  touch-action: none;
  user-select: none;
  /* It has the focus while a shell or a rock is held, which a ring on the sand shows. */
  outline: none;
}

#board.aiming { cursor: pointer; }

/* A toast floats on the sea, where it covers neither the labyrinth nor the buttons below it. */
.toasts { --toasts-inset: 4.5rem 1rem auto auto; }

dialog { width: min(42rem, 100vw - 1.5rem); max-width: none; background: var(--paper); color: var(--ink); }
.leaf { display: grid; gap: 0.5rem; }
.leaf header { display: flex; align-items: center; justify-content: space-between; }
.leaf h2 { margin: 0; font: 600 1.6rem var(--font-heading); }
.leaf dl.shortcuts { margin: 0; padding-top: 0.5rem; border-top: 1px solid #e0c391; display: block; columns: 2; column-gap: 2.5rem; }

@media (hover: none) {
  .leaf dl.shortcuts { display: none; }
}

@media (width < 46rem) {
  #sea { grid-template-columns: 1fr auto; padding: 0.75rem 0.75rem 3.4rem; }
  #sea h1 { font-size: 0.6rem; letter-spacing: 0.1em; }
  #sea hgroup h2 { font-size: 1.15rem; }
  #sea .gauge { grid-area: 2 / 1 / 3 / 3; }
  .stage { margin: 1.5rem 0.25rem 0; }

  /* These have another row of buttons, and perhaps a long name, to make room for. */
  main:where(.making, .made) { grid-template-rows: auto minmax(9rem, 1fr) auto; }
  .made #sea hgroup h2 { font-size: 1rem; }
}

/* A phone that's on its side has no height to spare, so the words go beside the labyrinth. */
@media (height < 32rem) and (orientation: landscape) {
  main { grid-template: auto minmax(12rem, 1fr) / minmax(0, 1fr) 21rem; }
  #sea { grid-column: 1 / 3; grid-template-columns: 1fr auto auto; padding: 0.3rem 1rem 2rem; }
  #sea h1 { display: none; }
  #sea hgroup h2 { font-size: 1.1rem; }
  .made #sea hgroup h2 { font-size: 0.85rem; line-height: 1.1; }
  #sea .gauge { grid-area: auto; }
  .stage { margin: 0.9rem 0.25rem 0.25rem; }
  main > footer { align-self: center; margin-right: 0.75rem; border-radius: var(--radius); background: #faedcd; }
}
