.closed-days { width: 32rem }

.weekdays { display: grid; grid-template-columns: repeat(auto-fill, minmax(6.5rem, 1fr)); gap: 0.5rem }

.closure { display: grid; grid-template-columns: 1.25rem repeat(2, minmax(0, 1fr)) auto; align-items: center; gap: 0.4rem }
.closure input { width: 100%; min-width: 0 }

/* Side by side, a phone would cut off the years. */
@media (width < 28rem) {
  .closure { grid-template-columns: 1.25rem minmax(0, 1fr) auto; margin-bottom: 0.5rem }
  .closure input { grid-column: 2 }
  .closure button { grid-area: 1 / 3 }
}
