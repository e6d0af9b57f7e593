.ingredient { display: grid; align-items: center }
.ingredient input { width: 100%; min-width: 0 }
.grade { font-size: 0.85rem; line-height: 1.1; color: var(--muted-foreground) }
.taken { font-size: 0.92rem; text-align: end; white-space: nowrap }

/* A finger needs a pixel for each grain, which with the knob is 178 px for the fullest jar. On one
   line, the flask, the figures and the gaps take 12rem, so a column of 25rem leaves it 13rem. */
@container (width > 25rem) {
  .ingredient { grid-template-columns: 1.8rem 4.1rem 1fr 4.6rem; gap: 0.5rem; height: 2.5rem }
  .grade { display: grid }
}

/* In a narrower column, the slider goes under its figures. */
@container (width <= 25rem) {
  .ingredient { grid-template-columns: 1.8rem 1fr auto; gap: 0 0.5rem; padding-block: 0.2rem }
  .ingredient :global(.flask) { grid-row: 1 / 3 }
  .ingredient input { grid-area: 2 / 2 / 3 / 4 }
  .grade { display: flex; flex-wrap: wrap; column-gap: 0.5rem }
  .taken { min-width: 4.25rem; line-height: 1.1 }
}
