section { --background: var(--panel); padding: 0.8rem 1.1rem 1rem }
header { margin-bottom: 0.6rem }
header p { color: var(--muted-foreground); font-size: 0.86rem }

section :global(:is(td, th)) { padding-inline: 0.4rem }
section :global(td) { padding-block: 0.3rem }
section :global(:is(td, th):first-child) { text-align: start }

.other { display: flex; align-items: center; gap: 0.55rem; text-align: start }
.notes { display: flex; flex-wrap: wrap; align-items: center; gap: 0.15rem 0.3rem }
.notes small, .for-year, .for-miles { color: var(--muted-foreground); font-weight: 400 }

.index {
  display: grid;
  flex: none;
  place-items: center;
  width: 1.4rem;
  height: 1.4rem;
  border-radius: 50%;
  background: var(--foreground);
  color: var(--panel);
  font-size: 0.72rem;
  font-weight: 700;
}
