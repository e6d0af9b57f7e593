.weighing { display: flex; flex-wrap: wrap; align-items: start; gap: 0.75rem 1.25rem }
.ingredients { flex: 1 1 0; min-width: min(18rem, 60%); container-type: inline-size }
.scales { display: contents }
figure { flex: 1 1 0; min-width: 0 }
figcaption { margin-top: 0.4rem; padding-inline: 6% 4% }
.tips { display: none; margin-block: 0.4rem; font-size: 0.88rem }
.unanswered { margin-bottom: 0.75rem }
.counter { display: flex; flex-basis: 100%; flex-wrap: wrap; align-items: center; justify-content: center; gap: 0.5rem 1.5rem; padding-top: 0.75rem; border-top: 1px solid var(--border) }
.preview { width: 11rem; height: 8.25rem }
.judgment { flex: 1 1 16rem }

/* The chart and the readings stay in view while the sliders move, however many jars there are. */
figure { position: sticky; top: 0 }
.counter { position: sticky; bottom: 0; padding-bottom: 0.5rem; background: var(--paper) }

/* A slider that takes the focus is scrolled clear of the counter. */
.weighing { --counter-room: 12rem }
.weighing:has(:global(.bench-warning)) { --counter-room: min(15rem, 75dvh) }
.ingredients :global(input) { scroll-margin-bottom: var(--counter-room) }

@media (max-width: 44rem), (max-height: 36rem) {
  .preview, figcaption { display: none }
  .tips { display: block }
  figure :global(.chart) { max-height: calc(100dvh - 7rem) }
}

/* In an upright or narrow window there's no room beside the sliders, so the chart goes under them. */
@media (max-width: 44rem) and (orientation: portrait), (max-width: 34rem) {
  .weighing { display: block }
  figure { position: static }
  figure :global(.chart) { max-height: max(30svh, 9rem) }

  .counter { gap: 0 0.5rem; padding-top: 0 }
  .judgment { display: contents }
  .judgment :global(.readings) { flex-basis: 100% }

  /* It has room for three lines, so the chart doesn't jump as the verdict changes. */
  .advice { flex-basis: 5.5rem; align-content: center; min-height: 3.45em; font-size: 0.88rem; line-height: 1.15 }

  /* The chart rides on the counter, if that leaves room for the sliders. */
  @media (min-height: 30rem) {
    .scales { display: block; position: sticky; bottom: 0; border-top: 1px solid var(--border); background: var(--paper) }
    .counter { position: static; border-top: none }
    .ingredients :global(input) { scroll-margin-bottom: calc(30svh + var(--counter-room)) }
  }

  /* Here even the counter would crowd them out. */
  @media (height < 20rem) {
    .counter { position: static }
    .ingredients :global(input) { scroll-margin-bottom: 0 }
  }
}
