.back { display: inline-flex; gap: 0.3rem; margin-top: 1rem; text-decoration: none }

header { display: flex; align-items: center; gap: clamp(0.75rem, 2vw, 1.25rem); margin-block: 0.6rem 0.75rem }
h1 { font-size: clamp(1.5rem, 3.5vw, 2.25rem) }
.picture { flex: none; width: clamp(6.5rem, 20vw, 11.5rem); padding: 0.6rem; border-radius: 14px; background: var(--backdrop) }
.about { display: flex; flex-wrap: wrap; align-items: center; gap: 0.3rem 0.5rem; margin-top: 0.3rem }
.facts { color: var(--muted-foreground) }

.workings, .summary, .evidence { display: grid; grid-template-columns: minmax(0, 1fr); gap: 1rem; align-items: start }

@media (width < 72rem) {
  .summary { display: contents }
}

@media (width >= 72rem) {
  .workings { grid-template-columns: minmax(26rem, 1fr) minmax(0, 45rem) }
  .summary { align-self: stretch; align-content: start }
}
