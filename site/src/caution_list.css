/* In one column this goes last, so that a strike which adds a line doesn't move the table. */
section { order: 1; padding: 0.8rem 1.1rem 1rem }

ul { display: grid; gap: 0.35rem; margin: 0.4rem 0 0; padding: 0 }
li { display: grid; grid-template-columns: auto 1fr; gap: 0.5rem; margin: 0; font-size: 0.88rem }
li :global(svg) { margin-top: 0.15rem }
