.panels { display: grid; grid-template-columns: minmax(0, 1fr) 20rem; gap: 2.5rem; align-items: start; margin-top: 1rem }
.alert { max-width: none }
aside { display: grid; gap: 2rem }
.bookings { display: grid; gap: .5rem; margin: 0; padding: 0; list-style: none }
.travel, .spare { display: flex; align-items: center; gap: .5rem; margin: 0 0 .5rem 1rem; font-size: .85em }
:is(.travel, .spare) :global(svg) { width: 1rem; height: 1rem }

.booking {
  display: grid;
  grid-template-columns: 6rem minmax(0, 1fr) auto;
  gap: .5rem 1rem;
  padding: 1rem;
  border: 1px solid var(--border);
  border-radius: var(--radius);
  background: var(--card);
  break-inside: avoid;
}

.booking p { margin: 0 }
.when, .what, .answer { display: grid; align-content: start; gap: .15rem }
.when { justify-items: start }
.what { overflow-wrap: anywhere }
.answer { justify-items: end }
.note { white-space: pre-line; font-style: italic }
h3 { display: flex; align-items: center; gap: .5rem; font-size: 1.25rem }
h3 :global(svg) { flex: none; color: var(--primary-text) }

@media (max-width: 56rem) { .panels { grid-template-columns: minmax(0, 1fr) } }

@media (max-width: 36rem) {
  .booking { grid-template-columns: minmax(0, 1fr) auto }
  .what { grid-area: 2 / 1 / auto / -1 }
}
