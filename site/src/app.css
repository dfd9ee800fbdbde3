header { padding-block: 0.8rem; background: #12382b }

header a {
  display: flex;
  width: fit-content;
  align-items: center;
  gap: 0.6rem;
  color: #f6f4ee;
  font: 700 1.25rem var(--font-display);
  text-decoration: none;
}

footer { padding-block: 2.5rem; color: var(--muted-foreground); font-size: 0.85rem; text-align: center }
