.plan { display: grid; grid-template-columns: minmax(0, 1fr) 21rem; gap: 2rem; align-items: start; max-width: none }
.day-fields { display: grid; grid-template-columns: repeat(2, minmax(0, 12rem)); gap: 1rem }
.day-fields input:disabled { opacity: 1; color: inherit; background: var(--muted) }
aside { position: sticky; top: 5rem }

/* Warnings can make it taller than the window, which would hold Save out of reach. */
@media screen and (width > 56rem) { aside { max-height: calc(100dvh - 6rem); overflow-y: auto } }

@media (max-width: 56rem) { .plan { grid-template-columns: minmax(0, 1fr) } }
