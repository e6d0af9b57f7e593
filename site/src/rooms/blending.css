/* The room has five layouts, which keep as much in view while a slider moves as leaves room for the
   sliders. The queries under each heading exclude one another, so none undoes another.

   Window                    Chart                Picture   Pinned in view
   roomy                     beside the sliders   shown     the chart and the counter
   small but wide            beside the sliders   hidden    the chart and the counter
   narrow, 30rem tall        under them           hidden    the chart and the counter
   narrow, 20rem to 30rem    under them           hidden    the counter
   narrow, under 20rem       under them           hidden    nothing

   A slider's own two layouts go by the width of its column, and are in slider.css. */

.unanswered { margin-bottom: 0.75rem }
.ingredients { container-type: inline-size }
.tips { margin-block: 0.4rem; font-size: 0.88rem }
figcaption { margin-top: 0.4rem; padding-inline: 6% 4% }
.counter { display: flex; flex-wrap: wrap; align-items: center; justify-content: center; padding-bottom: 0.5rem; background: var(--paper) }
.preview { width: 11rem; height: 8.25rem }

/* A slider that takes the focus is scrolled clear of whatever is pinned under it. */
.weighing { --counter-room: 12rem }
.weighing:has(:global(.bench-warning)) { --counter-room: min(15rem, 75dvh) }
.ingredients :global(input) { scroll-margin-bottom: var(--pinned-room) }

/* ROOMY OR SMALL. The tips are in the markup twice, and each of these hides one copy.

   44rem is where the whole page turns to its phone layout, as the stall and the shelf do. The chart,
   its caption and a counter with the picture take up to 31rem, and 36rem holds them easily. */

@media (width > 44rem) and (height > 36rem) {
  .tips { display: none }
}

@media (width <= 44rem), (height <= 36rem) {
  .preview, figcaption { display: none }
}

/* WIDE OR NARROW. An upright phone is always narrow. On its side it's wide from 34rem, where the
   sliders' 18rem and the page's margins leave about 11rem for the chart. */

@media (width > 44rem), (width > 34rem) and (orientation: landscape) {
  .weighing { display: flex; flex-wrap: wrap; align-items: start; gap: 0.75rem 1.25rem; --pinned-room: var(--counter-room) }
  .ingredients { flex: 1 1 0; min-width: min(18rem, 60%) }
  .scales { display: contents }
  figure { flex: 1 1 0; min-width: 0; position: sticky; top: 0 }
  .counter { flex-basis: 100%; gap: 0.5rem 1.5rem; position: sticky; bottom: 0; padding-top: 0.75rem; border-top: 1px solid var(--border) }
  .judgment { flex: 1 1 16rem }

  /* In a small window, the chart shrinks to fit above the counter. */
  @media (width <= 44rem), (height <= 36rem) {
    figure :global(.chart) { max-height: calc(100dvh - 7rem) }
  }
}

@media (width <= 34rem), (width <= 44rem) and (orientation: portrait) {
  figure :global(.chart) { max-height: max(30svh, 9rem) }
  .counter { gap: 0 0.5rem }
  .judgment { display: contents }
  .judgment :global(.readings) { flex-basis: 100% }

  /* It has room for three lines, so the chart doesn't jump as the verdict changes. */
  .advice { flex-basis: 5.5rem; align-content: center; min-height: 3.45em; font-size: 0.88rem; line-height: 1.15 }

  /* The chart and the counter take about 16rem, so from 30rem they leave room for a few sliders. */
  @media (height >= 30rem) {
    .weighing { --pinned-room: calc(30svh + var(--counter-room)) }
    .scales { position: sticky; bottom: 0; border-top: 1px solid var(--border); background: var(--paper) }
  }

  /* The counter alone takes about 7rem, so from 20rem it leaves the same room. */
  @media (20rem <= height < 30rem) {
    .weighing { --pinned-room: var(--counter-room) }
    .scales { display: contents }
    .counter { position: sticky; bottom: 0; border-top: 1px solid var(--border) }
  }

  @media (height < 20rem) {
    .weighing { --pinned-room: 0px }
    .scales { display: contents }
    .counter { border-top: 1px solid var(--border) }
  }
}
