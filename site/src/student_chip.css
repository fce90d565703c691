.student {
  display: flex;
  align-items: center;
  gap: 0.4rem;
  flex: 1;
  min-width: 0;
  margin: 0;
  padding: 0.22rem 0.5rem;
  border-radius: 0.5rem;
  text-align: start;
}

.name { flex: 1 }
[role=img] { display: flex }
[role=img] :global(svg) { width: 1.15rem; height: 1.15rem }
.stranded { background: var(--stranded) }
.wanted { background: var(--tint); color: var(--primary-text); font-weight: 600 }
.clashing { box-shadow: inset 0 0 0 1px var(--destructive) }
.student[aria-pressed=true] { box-shadow: inset 0 0 0 2px var(--primary); font-weight: 600 }
