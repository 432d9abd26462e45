.timeline {
  display: flex;
  flex-wrap: wrap;
  align-items: center;
  justify-content: space-between;
  gap: 0.5rem 1.25rem;
  margin-top: 0.5rem;
  padding: 0.7rem 1rem;
  border: 1px solid var(--rule);
  border-radius: var(--radius);
  background: var(--card);
}

.play { min-width: 6rem }
.steps { display: flex }

.slider { display: flex; flex: 1; flex-wrap: wrap; align-items: baseline; justify-content: space-between }
.slider input { width: 100%; margin: 0 0 0.2rem; accent-color: var(--firm) }
.slider small { color: var(--muted-foreground) }

@media (width < 40rem) {
  .slider { flex-basis: 100%; order: -1 }
}

@media print {
  .timeline { display: none }
}
