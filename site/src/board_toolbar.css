.toolbar { justify-content: space-between }
.progress { display: flex; flex-wrap: wrap; gap: 0.25rem 1.5rem; margin: 0 }
.progress div { display: flex; align-items: baseline; gap: 0.4rem }
.progress dt { color: var(--muted-foreground); font-weight: 400 }
.progress dd { order: -1; margin: 0; font-size: 1.35rem; font-weight: 700 }
