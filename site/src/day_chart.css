.day-chart { display: grid; gap: .4rem; margin: 0 }
figcaption { display: flex; justify-content: space-between; font-size: .85em; padding-bottom: .25rem; border-bottom: 1px solid var(--border) }
.lane { overflow-wrap: anywhere }
.track { height: .5rem; border-radius: 1rem; background: var(--muted) }
.bar { position: relative; height: 100%; min-width: 3px; border-radius: inherit; background: var(--accepted) }
