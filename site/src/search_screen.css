hgroup { margin-block: 2rem 1.6rem }
hgroup p { margin-top: 0.5rem; color: var(--muted-foreground); font-size: 1.1rem }

.search { display: grid; grid-template-columns: minmax(0, 1fr); gap: 1.25rem; align-items: start }

@media (width >= 52rem) {
  .search { grid-template-columns: 17.5rem minmax(0, 1fr) }
}

.found { display: grid; grid-template-columns: minmax(0, 1fr); gap: 1rem }
header { display: flex; flex-wrap: wrap; align-items: center; justify-content: space-between; gap: 0.5rem }
h2 { outline: none; scroll-margin-top: 1rem }
.key { display: flex; gap: 1rem; color: var(--muted-foreground); font-size: 0.8rem }
label { display: flex; align-items: center; gap: 0.5rem; white-space: nowrap }

@media (width < 68rem) {
  .key { order: 1; width: 100% }
}
