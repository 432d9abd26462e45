hgroup { margin: 1.5rem 0 1.25rem; overflow-wrap: anywhere }

h1 { font-size: clamp(1.6rem, 3.3vw, 2.6rem); line-height: 1.15; letter-spacing: -0.015em }

.lead { display: grid; grid-template-columns: minmax(0, 1fr) 19rem; gap: 1.75rem 2.5rem }

.panels {
  display: grid;
  grid-template-columns: repeat(auto-fit, minmax(min(19rem, 100%), 1fr));
  gap: 2rem 2.5rem;
  margin: 2.5rem 0;
}

@media (width < 58rem) {
  .lead { grid-template-columns: minmax(0, 1fr) }
}

/* The heading keeps one height, so that the slider doesn't move under a finger. */
@media (width < 44rem) {
  #dateline, h1 { min-height: 2lh }
}
