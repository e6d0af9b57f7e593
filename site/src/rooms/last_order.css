.apothecary-notice { margin-bottom: 0.75rem }
.bench-warning { flex-basis: 100%; padding: 0.25rem 0.5rem; border-radius: var(--radius); background: #f7e7bd; font-size: 0.88rem; line-height: 1.15 }
