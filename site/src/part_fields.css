.part { flex: 1; min-width: 0; display: grid; grid-template-columns: repeat(2, minmax(0, 1fr)); gap: .75rem 1rem; padding: .25rem .5rem .75rem }
.part-heading, .whole { grid-column: 1 / -1 }
.part-heading { color: var(--primary-text) }
.minutes { display: grid; grid-template-columns: repeat(2, minmax(0, 1fr)); gap: .75rem }
.fixing { display: grid; grid-template-columns: minmax(0, 1fr) auto; align-items: end; gap: .75rem }
.together { align-self: end; margin-bottom: .5rem }
textarea { width: 100%; min-height: 0 }

@media (max-width: 36rem) { .part { grid-template-columns: minmax(0, 1fr) } }
