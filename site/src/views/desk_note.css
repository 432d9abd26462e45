h2 { margin: 0; padding-top: 0.7rem; border-top: 1px solid var(--rule) }
h2:first-child { border-top: 2px solid var(--foreground) }

p { margin: 0.25rem 0 1rem; font: 1.06rem/1.45 var(--font-heading) }

.row { --gap: 0.4rem }

@media print {
  .row { display: none }
}
