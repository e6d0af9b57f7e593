.hint { margin-bottom: 0.5rem; font-size: 0.88rem; color: var(--muted-foreground) }
.stuck { padding: 0.5rem 0.75rem; border-radius: var(--radius); background: #f7e7bd; font-size: 1rem; color: inherit }
.readings { display: grid; grid-template-columns: repeat(3, 1fr); margin-bottom: 0.4rem }
.met dd { color: #2f6b2a }
