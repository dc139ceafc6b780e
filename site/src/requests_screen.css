.requests { max-width: 50rem; margin-inline: auto }
