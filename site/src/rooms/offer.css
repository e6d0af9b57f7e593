.announcement { width: 30rem; background: var(--paper) }
.stack { --gap: 0.6rem }
.stack > button { align-self: center; margin-inline: auto }
h2 { text-align: center }
.design { display: block; height: min(10rem, 17dvh); margin-inline: auto }

.bargain { display: flex; flex-wrap: wrap; align-items: center; justify-content: center; gap: 0.4rem 1.25rem; padding: 0.6rem 0.75rem; border: 1px dashed #2d6b63; border-radius: var(--radius); background: #eef6ee }
.bargain p { flex: 1 1 16rem }
dl { display: flex; flex: 1 1 16rem; justify-content: space-between; gap: 0.25rem; margin: 0 }
dt, .bargain p { font-size: 0.88rem; line-height: 1.3; color: var(--muted-foreground) }
dd { font-weight: 600 }
