form { max-width: none }
.private { max-width: none; display: flex; align-items: center; gap: 0.5rem; padding: 0.6rem 0.9rem; border-radius: var(--radius); background: var(--tint) }
.tiles { display: grid; grid-template-columns: repeat(auto-fill, minmax(13.5rem, 1fr)); gap: 0.5rem }

.tile {
  display: flex;
  align-items: center;
  gap: 0.6rem;
  width: auto;
  padding: 0.65rem 0.8rem;
  border: 1px solid var(--border);
  border-radius: var(--radius);
  background: var(--card);
  cursor: pointer;
}

.tile .name { flex: 1 }
.tile:hover { border-color: var(--primary) }
.tile:has(:checked) { border-color: var(--primary); background: var(--tint); box-shadow: 0 0 0 1px var(--primary) }
.tile:has(:disabled) { border-color: var(--border); opacity: 0.8; cursor: not-allowed }

.save-bar { position: sticky; bottom: 0; margin-inline: -0.25rem; padding: 0.75rem 0.25rem; border-top: 1px solid var(--border); background: var(--background) }
