.spotlight {
  position: sticky;
  top: 4rem;
  z-index: 2;
  min-height: 4.75rem;
  padding: 0.7rem 1rem;
  border: 1px solid var(--primary);
  border-radius: var(--radius);
  background: var(--card);
  box-shadow: 0 0 0 3px var(--tint);
}

.spotlight > :global(.avatar) { width: 2.75rem; height: 2.75rem; font-size: 1rem }
.about { flex: 1 1 12rem; min-width: 0 }
.wishes, .rivals { display: flex; flex-wrap: wrap; align-items: center; gap: 0.3rem; color: var(--muted-foreground); font-size: 0.875rem }
.wishes .badge, .rivals .badge { white-space: normal }
.rivals { max-height: 6rem; margin-top: 0.3rem; overflow-y: auto }
