.page { max-width: 80rem; margin: 0 auto; padding: 0 clamp(1rem, 3vw, 2.5rem) 3rem }

.masthead {
  display: flex;
  flex-wrap: wrap;
  align-items: center;
  gap: 0.5rem;
  padding: 0.85rem 0;
  border-bottom: 3px double var(--foreground);
}

.title {
  display: flex;
  align-items: center;
  gap: 0.5rem;
  margin-inline-end: auto;
  font: 700 1.3rem var(--font-heading);
}

.notice {
  margin: 0;
  padding: 0.4rem 0.75rem;
  background: var(--shade);
  font-size: 0.85rem;
}

.first-morning { max-width: 34rem; margin: 14vh auto; text-align: center; overflow-wrap: anywhere }
.first-morning h1 { font-size: 2.4rem }
.first-morning p { margin: 1rem 0; font: 1.1rem/1.5 var(--font-heading) }
.first-morning .row { justify-content: center }

@media (width < 34rem) {
  .enter { width: 100% }
}
