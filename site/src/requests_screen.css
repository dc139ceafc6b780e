.requests { max-width: 50rem; margin-inline: auto }
section { border-top: 0; padding-top: 0 }
