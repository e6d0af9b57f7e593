.masthead, .layout { padding-inline: max(1rem, 50% - 40rem) }

.masthead {
  display: flex;
  flex-wrap: wrap;
  align-items: center;
  justify-content: space-between;
  gap: 0 1rem;
  padding-block: 0.45rem;
  border-bottom: 3px solid var(--gold);
  background: linear-gradient(100deg, #0e1c78, #1c36ad 60%, #0e1c78);
  color: #fdf6e0;
}

h1 { font-size: clamp(1.2rem, 4vw, 1.9rem); font-style: italic; font-weight: 500; color: #f5d77e }
dl { display: flex; gap: clamp(0.75rem, 3vw, 2.25rem); margin: 0; text-align: end }
dt { font-size: 0.78rem; color: #c9d3fa }
dd { font-size: clamp(1rem, 3vw, 1.25rem); font-weight: 600; line-height: 1.15 }
.purse { animation: arrive 0.5s }
.fine dd, .owed dd { color: #ffc2a6 }

.layout {
  display: grid;
  grid-template-columns: minmax(0, 1fr) 21rem;
  align-items: start;
  gap: 1.25rem;
  padding-block: 0.75rem 1.5rem;
}

.layout:not(:has(aside)) { grid-template-columns: minmax(0, 58rem); justify-content: center }
aside { display: flex; flex-direction: column }
.glimpse { width: 100%; padding: 0 }

.stage { padding: 1rem 1.25rem; border: 1px solid var(--border); border-radius: var(--radius); background: var(--paper) }
.stage :global(header) { margin-bottom: 0.9rem }
.stage :global(header p) { color: var(--muted-foreground) }

.affordable::after { content: ""; display: inline-block; width: 0.5rem; height: 0.5rem; margin-inline-start: 0.3rem; border-radius: 50%; background: #c9641f }

@media (max-width: 66rem) {
  .layout { grid-template-columns: minmax(0, 1fr) }
  .glimpse { order: 1; margin-top: 1rem }
  .stage { padding-inline: 0.85rem }
}

@media (max-width: 30rem) {
  main :global([role="tablist"]) { flex-wrap: wrap; justify-content: space-between; gap: 0 0.25rem }
  main :global([role="tab"]) { padding-inline: 0; font-size: 0.92rem }

  /* Four figures don't fit in one row, so the day and its fine go under the purse. */
  dl:has(.owed):has(.fine) { display: grid; grid-template-columns: auto auto; row-gap: 0.2rem }
}
