.bar { display: flex; height: 1.75rem; overflow: hidden; border-radius: 4px; background: var(--plaster) }
.readings { flex-wrap: wrap; justify-content: start; gap: 0.75rem 2rem; margin-block: 0.75rem 1.25rem }
.readings div { padding-inline-start: 0.5rem; border-inline-start: 0.5rem solid }
