.accept-all { min-height: 2.75rem; padding-inline: 1.5rem }
@media (max-width: 40rem) { .accept-all { width: 100% } }
