.tiles { position: relative; display: inline-flex; gap: 3px; vertical-align: middle }

.tile {
  display: inline-grid;
  flex: none;
  place-items: center;
  width: 1.75rem;
  height: 1.5rem;
  border: 1px solid transparent;
  border-radius: 0.3rem;
  background: var(--secondary);
  font-size: 0.68rem;
  font-weight: 700;
}
.tile.found { background: #15803d; color: #fff }
.tile.missed { border-color: var(--warning-mark); background: var(--warning-soft); color: var(--warning) }
.tile.unmet { border: 1px dashed var(--input); background: none; color: var(--muted-foreground); font-weight: 400 }
.tile.swatch { width: 1rem; height: 1rem }

@media (max-width: 30rem) { .tiles { display: inline-grid; grid-template-columns: repeat(5, auto) } }
