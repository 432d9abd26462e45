.entry { width: 34rem }

.lines { max-height: 46vh; overflow-y: auto; scroll-padding-top: 2.5rem; border-top: 1px solid var(--rule) }

.line {
  display: grid;
  grid-template-columns: 6rem 4.5rem 7rem minmax(0, 1fr);
  align-items: center;
  gap: 0 1rem;
  padding: 0.2rem 0;
  font-variant-numeric: tabular-nums;
}
.line.eyebrow { position: sticky; top: 0; padding: 0.5rem 0; background: var(--popover) }

.before { color: var(--muted-foreground) }
.before, .now, input { text-align: end }
input { width: 100%; min-width: 0 }

.more { --gap: 1.25rem; padding: 0.6rem 0 }

@media (width < 34rem) {
  .line { grid-template-columns: 6rem 4rem minmax(0, 1fr) }
  .remark { grid-column: 1 / -1; text-align: end }
}
