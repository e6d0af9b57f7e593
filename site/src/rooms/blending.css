.ingredient { display: grid; grid-template-columns: 1.8rem 4.1rem 1fr 4.6rem; align-items: center; gap: 0.5rem; height: 2.5rem }
.ingredient input { width: 100%; min-width: 0 }
.grade { display: grid; font-size: 0.85rem; line-height: 1.1; color: var(--muted-foreground) }
.taken { font-size: 0.92rem; text-align: end; white-space: nowrap }
.unanswered { margin-bottom: 0.75rem }
.counter { display: flex; flex-wrap: wrap; align-items: center; justify-content: center; gap: 0.5rem 1.5rem; padding-top: 0.75rem; border-top: 1px solid var(--border) }
.preview { width: 11rem; height: 8.25rem }
.judgment { flex: 1 1 16rem }

/* The readings stay in view while the sliders move, however many jars there are. */
.counter { position: sticky; bottom: 0; padding-bottom: 0.5rem; background: var(--paper) }

/* A slider that takes the focus is scrolled clear of the counter. */
.ingredient input { scroll-margin-bottom: 12rem }

@media (max-width: 44rem), (max-height: 36rem) {
  .preview { display: none }
}
