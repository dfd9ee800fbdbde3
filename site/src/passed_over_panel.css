section { padding: 0.8rem 1.1rem 0.5rem }
p { color: var(--muted-foreground); font-size: 0.86rem }
