.workspace { display: flex; flex-wrap: wrap; align-items: start; gap: 1.25rem }
.placing { flex: 999 1 34rem; min-width: 0 }
.lists { display: grid; grid-template-columns: 12.5rem 1fr; align-items: start; gap: 0.75rem }
.lists.all-placed { grid-template-columns: 1fr }
.all-placed .tray { display: none }
.teams { display: grid; grid-template-columns: repeat(auto-fill, minmax(12.5rem, 1fr)); gap: 0.75rem }

.tray, .team { display: flex; flex-direction: column; gap: 0.4rem; padding: 0.6rem; border-radius: var(--radius) }
.tray { max-height: 32rem; overflow-y: auto; background: var(--muted) }
.team { min-height: 10rem; border: 1px solid var(--border); background: var(--card) }
.team > .row { margin: 0 }
.team :global(ul) { flex: 1 }
h2 { padding-inline: 0.25rem; font-size: 0.95rem }

/* These are extra/sortable's rows and their handles, made dense enough for a whole class. */
.lists :global(ul) { gap: 0.15rem; margin: 0 }
.lists :global(li) { gap: 0; min-height: 0; padding: 0; border: 0; background: none; box-shadow: none }
.lists :global(li > button:not(.student)) { margin: -0.2rem -0.15rem -0.2rem -0.4rem; opacity: 0.45 }

.place {
  width: 100%;
  margin: 0;
  gap: 0;
  display: grid;
  justify-items: center;
  padding: 0.45rem;
  border: 1px dashed var(--input);
  border-radius: 0.5rem;
  color: var(--muted-foreground);
  text-align: center;
}

.place:hover, .place.good { border-color: var(--primary); color: var(--primary-text) }
.place.good { border-style: solid; background: var(--tint) }
.place.ruled-out { border-color: var(--destructive); color: var(--destructive); cursor: not-allowed }
.hints { display: grid }

@media (max-width: 40rem) {
  .lists { grid-template-columns: 1fr }
  .tray { order: 1 }
}
