.ware { display: grid; grid-template-columns: 6.5rem 1fr 10.5rem; align-items: center; gap: 0.4rem 1.25rem; padding-block: 0.75rem; border-top: 1px solid var(--border) }
.deal { text-align: end }

@media (max-width: 44rem) {
  .ware { grid-template-columns: 4.5rem 1fr }
  .deal { grid-column: 2; text-align: start }
}

@media (width < 20rem) {
  .deal { grid-column: 1 / -1 }
}
