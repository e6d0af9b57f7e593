h2 { display: flex; align-items: baseline; justify-content: space-between; margin-block: 0.6rem 0.4rem; font-size: 1.15rem }
small { font-size: 0.9rem; font-weight: normal; color: #65573f }
ul { display: grid; grid-template-columns: repeat(auto-fill, minmax(min(19rem, 100%), 1fr)); gap: 0.5rem }
li { animation: arrive 0.5s }

.order {
  position: relative;
  display: grid;
  grid-template-columns: 3.1rem 1fr;
  align-items: end;
  gap: 0.6rem;
  width: 100%;
  padding: 0.5rem 0.6rem;
  border: 1px solid var(--border);
  border-radius: var(--radius);
  background: var(--paper);
  text-align: start;
}

.town { row-gap: 0.4rem; overflow: hidden; border: 1px dashed #2d6b63; background: #eef6ee }
.order:hover { border-color: var(--primary) }
.order[aria-current="true"] { border-color: var(--primary); box-shadow: 0 0 0 1px var(--primary) }

.letter {
  position: absolute;
  inset: 0.3rem auto auto 0.3rem;
  width: 1.4rem;
  border-radius: 50%;
  background: var(--ribbon);
  box-shadow: 0 0 0 1px rgb(0 0 0 / 0.35);
  font-size: 0.85rem;
  font-weight: bold;
  line-height: 1.4rem;
  text-align: center;
}

.terms { display: grid; font-size: 0.92rem; line-height: 1.3 }
.eye { display: grid; grid-template-columns: 1fr 6.6rem; align-items: center; gap: 0.5rem; font-size: 0.85rem }
.eye :global(.eyesight) { width: 100%; height: 0.6rem; border-radius: 2px }
.countdown { grid-column: 1 / -1; display: flex; justify-content: space-between; margin: 0 -0.6rem -0.5rem; padding: 0.2rem 0.6rem; background: #2d6b63; color: white; font-size: 0.9rem }
.urgent { background: #a8452f }
