.own-choice, p { display: flex; flex-wrap: wrap; align-items: center; gap: 0.3rem 0.75rem }
.own-choice { margin-bottom: 0.75rem }
small { color: var(--muted-foreground) }
