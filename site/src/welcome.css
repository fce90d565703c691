.welcome {
  display: grid;
  grid-template-columns: repeat(auto-fit, minmax(min(100%, 20rem), 28rem));
  gap: 2rem 4rem;
  place-content: center;
  align-items: center;
  min-height: 100dvh;
  padding: 1.5rem;
  background: radial-gradient(60rem 40rem at 15% 10%, var(--tint), transparent);
}

h1 { font-size: clamp(2rem, 5vw, 3.25rem); line-height: 1.05; letter-spacing: -0.03em }
.lead { font-size: 1.2rem; color: var(--muted-foreground) }
ul { display: grid; gap: 0.75rem; margin: 0; padding: 0; list-style: none }
li { display: flex; gap: 0.75rem }
li :global(svg) { flex: none; margin-top: 0.2em; color: var(--primary-text) }

.faces { display: flex }
.face { width: 3.75rem; height: 3.75rem; margin-inline-end: -0.5rem; border: 3px solid var(--card); font-size: 1.15rem }
