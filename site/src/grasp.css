.tiles { position: relative; display: inline-flex; gap: 3px; vertical-align: middle }

.tile {
  display: inline-grid;
  flex: none;
  place-content: center;
  justify-items: center;
  width: 1.6rem;
  min-height: 1.5rem;
  padding-block: 0.15rem;
  border: 1px solid transparent;
  border-radius: 0.3rem;
  background: var(--secondary);
  font-size: 0.68rem;
  font-weight: 700;
  line-height: 1.1;
}
.tile :global(svg) { width: 0.75rem; height: 0.75rem; color: inherit; stroke-width: 3 }
.tile.passed { background: #15803d; color: #fff }
.tile.found { border-color: var(--primary); background: none; color: var(--foreground) }
.tile.missed { border-color: var(--warning-mark); background: var(--warning-soft); color: var(--warning) }
.tile.unmet { border: 1px dashed var(--input); background: none; color: var(--muted-foreground); font-weight: 400 }
.tile.swatch { width: 1.25rem; min-height: 1.25rem }

@media (width < 70rem) { .tiles { display: inline-grid; grid-template-columns: repeat(5, auto) } }
