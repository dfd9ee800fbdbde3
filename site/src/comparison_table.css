section { padding: 0.8rem 1.1rem 1rem }
header { display: flex; flex-wrap: wrap; align-items: center; justify-content: space-between; margin-bottom: 0.4rem }
header p { width: 100%; color: var(--muted-foreground); font-size: 0.86rem }

section :global(:is(td, th)) { padding-inline: 0.4rem }
section :global(tr:not(:hover)), section :global(thead tr) { --row-background: var(--panel) }
section :global(td) { padding-block: 0.3rem }
section :global(:is(td, th):first-child) { text-align: start }

.other { display: flex; align-items: center; gap: 0.55rem; text-align: start }
.notes { display: flex; flex-wrap: wrap; align-items: center; gap: 0.15rem 0.3rem }
.notes small, .for-year, .for-miles, .for-trim { color: var(--muted-foreground); font-weight: 400 }

.further { font-size: 0.75rem }

:global(tr.pointed) .index { box-shadow: 0 0 0 3px var(--highlight) }
.toggle { width: 5.6rem }

/* This is about the listing, so it's under the listing's name, and far from "Strike out". */
.leave-out { min-height: 1.5rem; color: var(--muted-foreground); font-size: 0.75rem; text-decoration: underline dotted }
.leave-out:hover { color: var(--foreground) }

.struck a, :global(tr:has(.struck)) .sum { color: var(--muted-foreground); text-decoration: line-through }
.struck .index { opacity: 0.35 }

.index {
  display: grid;
  flex: none;
  place-items: center;
  width: 1.4rem;
  height: 1.4rem;
  border-radius: 50%;
  background: var(--foreground);
  color: var(--panel);
  font-size: 0.72rem;
  font-weight: 700;
}

@media (forced-colors: active) {
  .index { --highlight: Highlight; --foreground: CanvasText; --panel: Canvas; forced-color-adjust: none }
}

/* On a phone, each car's sum goes on a line of its own, under the car. */
@media (width < 46rem) {
  section { padding-inline: 0.75rem }
  section :global(:is(table, tbody)) { display: block; width: 100%; min-width: 0 }
  section :global(thead) { display: none }
  section :global(tbody tr) { --row-background: var(--panel); display: grid; grid-template-columns: repeat(5, 1fr); column-gap: 0.25rem; height: auto; padding-block: 0.4rem; border-top: 1px solid var(--border) }
  section :global(tbody td) { display: block; width: auto; height: auto; padding: 0.2rem 0; border: 0; background: none; box-shadow: none; overflow: visible }
  section :global(td:first-child) { grid-area: 1 / 1 / 2 / 4 }
  section :global(td:last-child) { grid-area: 1 / 4 / 2 / 6; max-width: none }

  /* Five sums only just fit in 320 pixels, so every font's digits are brought to the same width. */
  .sum { font-size: clamp(0.78rem, 3.8vw, 0.875rem); font-size-adjust: ch-width 0.556 }
  .sum::before { display: block; color: var(--muted-foreground); font-size: 0.7rem; font-weight: 400 }
  .asking::before { content: "Asking" }
  .for-year::before { content: "For year" }
  .for-miles::before { content: "For miles" }
  .for-trim::before { content: "For trim" }
  .adjusted::before { content: "Adjusted" }
}
