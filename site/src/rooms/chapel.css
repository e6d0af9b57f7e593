#ending { scroll-margin-bottom: 0.5rem }
.fortune { font-size: 1.25rem; font-style: italic; color: var(--primary-text) }
ul { display: grid; grid-template-columns: repeat(auto-fill, minmax(min(16.5rem, 100%), 1fr)); gap: 0.6rem 1rem; margin-block: 1rem }
.sample { display: grid; grid-template-columns: 2.25rem 1fr; align-items: center; gap: 0.6rem; font-size: 0.9rem; line-height: 1.25 }
.swatch { height: 2.25rem; border-radius: 50%; box-shadow: 0 0 0 2px var(--gold) }
.work { font-size: 0.9rem; line-height: 1.25 }
.work :global(svg) { display: block; width: 100%; margin-bottom: 0.35rem; border-radius: var(--radius) }
