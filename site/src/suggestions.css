.suggestions { --gap: 0.6rem; flex: 1 1 21rem; min-width: 0 }
.promise { margin-top: -0.4rem; font-size: 0.85rem }
.no-swap { font-size: 0.875rem }

.case {
  display: grid;
  gap: 0.5rem;
  padding: 0.75rem;
  border: 1px solid var(--border);
  border-radius: var(--radius);
  background: linear-gradient(var(--stranded), var(--card) 4rem);
}

.case > :global(*) { margin-block: 0 }

.swap {
  justify-content: start;
  display: flex;
  align-items: center;
  gap: 0.6rem;
  width: 100%;
  margin: 0;
  padding: 0.45rem 0.6rem;
  border: 1px solid var(--border);
  border-radius: 0.5rem;
  text-align: start;
}

.swap:hover { border-color: var(--primary); background: var(--tint) }
.swap :global(svg) { flex: none; color: var(--primary-text) }
.swap span { display: grid; overflow-wrap: anywhere }
.swap small:not(.success) { color: var(--muted-foreground) }
.swap b { font-size: 0.9rem; font-weight: 600 }

.all-well { display: grid; justify-items: center; gap: 0.75rem; padding: 2rem 1.5rem; border-radius: var(--radius); background: var(--tint); text-align: center }
.all-well .success { width: 2.25rem; height: 2.25rem }

/* Beside the teams, the list scrolls by itself so that they stay in view. */
@media (min-width: 64rem) {
  .suggestions { position: sticky; top: 4rem; max-height: calc(100dvh - 5rem); overflow-y: auto }
}
