ul {
  display: grid;
  grid-template-columns: auto minmax(2rem, 1fr) auto;
  gap: 0.35rem 0.75rem;
  max-height: 17rem;
  margin: 0;
  padding: 0 0.15rem 0 0;
  overflow-y: auto;
  font-variant-numeric: tabular-nums;
}

li { display: grid; grid-column: 1 / -1; grid-template-columns: subgrid; align-items: center; margin: 0 }

.tick { position: absolute; inset-block: -3px; width: 3px; translate: -50%; background: var(--firm) }
.track { position: relative; display: flex; height: 0.85rem }
.figure { text-align: end }

.solid { background: var(--incomplete); print-color-adjust: exact }
.solid.firm { background: var(--firm) }

.hatched {
  border: 1px dashed var(--estimate);
  background: repeating-linear-gradient(135deg, #d2641c80 0 1.2px, transparent 0 4px);
}
