.gauge { display: flex; justify-content: center; gap: 0.6rem; }
label { gap: 0.1rem; font-size: 0.8rem; font-weight: 600; color: white; }
select { width: 7rem; height: 2.25rem; min-height: 0; background-color: var(--paper); color: var(--ink); outline-color: white; }
