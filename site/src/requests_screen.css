.requests { max-width: 50rem; margin-inline: auto }
section { border-top: 0; padding-top: 0 }
h2:not(:first-child) { margin-top: 1rem }
.accept-all { min-height: 2.75rem; padding-inline: 1.5rem }
@media (max-width: 40rem) { .accept-all { width: 100% } }
