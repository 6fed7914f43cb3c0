.gauge { display: grid; justify-items: center; gap: 0.2rem; }
.marks { display: flex; align-items: center; gap: min(0.35rem, 0.9vw); }

/* If the words set the width, they could rewrap the title and so shift the labyrinth. */
p { display: flex; justify-content: center; width: 18rem; margin: 0; font-size: 0.95rem; font-weight: 600; white-space: nowrap; }

.step, .wave { transition: opacity 0.2s; }
.spent { opacity: 0.25; }

/* The steps are staggered like footprints. */
.step { width: 0.7rem; height: 0.45rem; border-radius: 40% 60% 60% 40%; background: #ffe3a1; translate: 0 0.2rem; }
.step:nth-child(odd) { translate: 0 -0.2rem; }

.wave { display: grid; place-items: center; width: 1.6rem; height: 1.6rem; border-radius: 50%; background: white; color: var(--sea); }
.wave:last-child { background: #ffc857; color: var(--ink); }

/* Six waves have to fit the same width. */
.dense { gap: 0.15rem; height: 1.6rem; }
.dense .step { width: 0.55rem; }
.dense .wave { width: 1.4rem; height: 1.4rem; }
