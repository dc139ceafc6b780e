article { overflow-wrap: anywhere }
h3, p { margin: 0; max-width: none }
.heading, .foot { display: flex; flex-wrap: wrap; align-items: center; gap: .6rem }
.heading :global(svg), .terms :global(svg) { flex: none; width: 1.25rem; height: 1.25rem; color: var(--primary-text) }
h3 { flex: 1 1 14rem; font-size: 1.35rem }
.terms { display: grid; gap: .45rem; margin: 0; padding: .9rem 1rem; border-radius: var(--radius); background: var(--paper); font-size: 1.05rem; font-weight: 500 }
.terms li { display: flex; align-items: center; gap: .6rem }
.off .terms { color: var(--muted-foreground); text-decoration: line-through }
.instructions { white-space: pre-line }
.foot { justify-content: space-between }
.foot form { width: 100%; max-width: none }
.offer-fields { display: grid; grid-template-columns: repeat(2, minmax(0, 12rem)); gap: 1rem }
