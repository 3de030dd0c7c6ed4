.queued { display: flex; flex: 1; flex-wrap: wrap; gap: 0 1rem; align-items: center; justify-content: space-between }
small { display: block; color: var(--muted-foreground) }
b { color: var(--genre) }
