.next-step {
  --step-color: var(--muted-foreground);
  display: flex;
  flex-wrap: wrap;
  align-items: center;
  gap: 1rem;
  padding: 1.1rem 1.25rem;
  border: 1px solid color-mix(in srgb, var(--step-color) 35%, transparent);
  border-radius: var(--radius);
  background: color-mix(in srgb, var(--step-color) 9%, var(--background));
}

.next-step > div { flex: 1 1 20rem }
.next-step p { margin: .25rem 0 0 }
button:not(.primary) { border: 1px solid var(--border); background: var(--card) }
.step-waiting, .step-on_hold { --step-color: var(--waiting) }
.step-declined { --step-color: var(--declined) }
.step-ready, .step-released { --step-color: var(--accepted) }
