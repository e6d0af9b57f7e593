.welcome { margin-bottom: 0.75rem; padding-bottom: 0.75rem; border-bottom: 1px solid var(--border); font-size: 1.12rem; font-style: italic; color: #1c36ad }
.stones { display: grid; grid-template-columns: repeat(4, 1fr); gap: 1rem; margin-bottom: 1.25rem }
.stone { display: flex; flex-direction: column; text-align: center; animation: arrive 0.4s }
.stone p { font-size: 0.92rem }
.stone p:last-of-type { margin-bottom: 0.6rem }
.stone button { margin-top: auto; width: 100% }

.cloth {
  margin-bottom: 0.6rem;
  padding: 1.25rem 0.5rem 0.75rem;
  border-radius: var(--radius);
  background: radial-gradient(circle at 45% 35%, #96473a, #57221d);
}

.cloth :global(.rock) { scale: var(--size) }

@media (max-width: 44rem) {
  .stones { grid-template-columns: 1fr 1fr }
}

@media (width < 22rem) {
  .stones { grid-template-columns: 1fr }
}
