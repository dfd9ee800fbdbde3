aside { padding: 0.6rem 1rem }
header { display: flex; align-items: center; justify-content: space-between }
.controls { display: grid; gap: 0.9rem; padding-block: 0.5rem }

.bodies { display: grid; grid-template-columns: repeat(3, minmax(0, 8rem)); gap: 0.4rem }

.bodies button {
  --swatch: #b4bac1;
  display: grid;
  grid-template-columns: 100%;
  gap: 0;
  padding: 0.45rem 0.3rem 0.3rem;
  border: 1px solid var(--border);
  border-radius: var(--radius);
  font-size: 0.8rem;
  line-height: 1.35;
  text-align: center;
}

.bodies button:hover { border-color: var(--below) }
.bodies small { color: var(--muted-foreground); font-size: 0.72rem }

.bodies [aria-pressed="true"] {
  --swatch: #2f9c6f;
  border-color: var(--below);
  box-shadow: inset 0 0 0 1px var(--below);
  background: color-mix(in srgb, var(--below) 10%, var(--panel));
}

@media (forced-colors: active) {
  .bodies [aria-pressed="true"] { --below: Highlight; --muted-foreground: HighlightText; background: Highlight; color: HighlightText }
}

label { display: flex; align-items: center; justify-content: space-between; font-size: 0.9rem; font-weight: 700 }
select { width: auto; font-weight: 400 }

@media (width >= 52rem) {
  aside { position: sticky; top: 1rem; max-height: calc(100dvh - 2rem); overflow-y: auto }
  .fold { display: none }
}

@media (width < 52rem) {
  h2, aside:not(.open) .controls { display: none }
}
