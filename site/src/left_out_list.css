ul { margin: 0.5rem 0 0; padding: 0; font-size: 0.88rem }
li { display: flex; align-items: center; justify-content: space-between; gap: 0.5rem; margin: 0; padding-block: 0.45rem; border-top: 1px solid var(--border) }
li > div { display: grid; justify-items: start }
small { color: var(--muted-foreground) }
button { flex: none }
