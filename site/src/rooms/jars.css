.shelf { margin-top: 0.6rem; outline: none }
p { margin-bottom: 0.3rem; font-size: 0.92rem; font-style: italic; color: #65573f }

/* The plank is a repeating background, so that each row of jars gets one. */
ul {
  display: grid;
  grid-template-columns: repeat(10, 1fr);
  grid-auto-rows: 8rem;
  min-height: 5rem;
  background: linear-gradient(transparent 3.75rem, #9a683d 0 3.95rem, var(--wood) 0 4.35rem, rgb(0 0 0 / 0.14) 0, transparent 4.8rem) 0 0 / 100% 8rem;
}

li { animation: arrive 0.5s }
button { display: grid; justify-items: center; justify-content: center; gap: 0; width: 100%; padding: 0; font-size: 0.85rem; line-height: 1.15 }
button :global(.flask) { width: auto; height: 3.75rem; margin-bottom: 0.9rem; transition: translate 0.15s }
button:hover :global(.flask) { translate: 0 -4px }

@media (max-width: 44rem) {
  ul { grid-template-columns: repeat(5, 1fr) }
}

@media (width < 20rem) {
  ul { grid-template-columns: repeat(3, 1fr) }
}
