.keepsake {
  display: grid;
  justify-items: center;
  gap: 1.5rem;
  width: 100%;
  max-width: 40rem;
  margin-inline: auto;
  padding: clamp(1.5rem, 6vw, 3rem);
  border: 1px solid var(--border);
  outline: 1px solid var(--border);
  outline-offset: -.6rem;
  background: var(--card);
  text-align: center;
  overflow-wrap: anywhere;
}

.keepsake :is(h1, h2, p, li) { margin: 0 }
.dedication { display: grid; justify-items: center; gap: .3rem; font: italic 1.1rem var(--font-heading) }
.dedication :global(svg) { width: 2.5rem; height: 2.5rem; margin-bottom: .5rem; stroke-width: 1.1; color: var(--primary-text) }
h1 { font-size: clamp(1.8rem, 6vw, 2.6rem); font-style: normal }
ol { margin: 0; padding: 0; list-style: none }
li { display: grid; grid-template-columns: 7rem minmax(0, 1fr); font: 1.2rem var(--font-heading); break-inside: avoid }
li small { display: block; margin-top: .15rem; font: .85rem/1.4 var(--font-sans) }
.hour { padding: .6rem 1rem .6rem 0; text-align: end; color: var(--primary-text) }
.event { padding: .6rem 0 .6rem 1rem; border-inline-start: 1px solid var(--border); text-align: start }
.message { font: italic 1.05rem/1.5 var(--font-heading); white-space: pre-line }
.row { justify-content: center }
