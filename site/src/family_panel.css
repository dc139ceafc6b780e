/* A list cuts its lines short, which would hide a mark or what to do about it. */
.relatives div > span, .relatives :global(small) { white-space: normal; overflow-wrap: anywhere }
