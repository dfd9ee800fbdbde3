header { padding-block: 0.8rem; background: #12382b }
header .page { display: flex; flex-wrap: wrap; align-items: center; justify-content: space-between; gap: 0.5rem }
.buttons { display: flex; gap: 0.5rem }
header button { border: 1px solid #fff5; color: #f6f4ee }
header button:hover { background: #fff2 }

header a {
  display: flex;
  align-items: center;
  gap: 0.6rem;
  color: #f6f4ee;
  font: 700 clamp(1rem, 4vw, 1.25rem) var(--font-display);
  text-decoration: none;
}

footer { padding-block: 2.5rem; color: var(--muted-foreground); font-size: 0.85rem; text-align: center }
