.requests { max-width: 50rem; margin-inline: auto }
section { border-top: 0; padding-top: 0 }
h2:not(:first-child) { margin-top: 1rem }
