.outcome {
  align-items: center;
  justify-items: center;
  padding: 2.5rem 1.5rem;
  text-align: center;
  background: linear-gradient(var(--tint), var(--card) 70%);
}

.outcome h2 { font-size: 1.4rem }
.emblem { width: 2.5rem; height: 2.5rem; color: var(--primary-text) }

.portraits { display: flex; flex-wrap: wrap; justify-content: center; gap: 1.5rem 1rem; margin-top: 0.75rem; padding: 0 }
.portraits li { display: grid; justify-items: center; align-content: start; gap: 0.5rem; width: 7.5rem; margin: 0; font-weight: 600 }
.portraits :global(.avatar) { width: 4.5rem; height: 4.5rem; font-size: 1.5rem }
