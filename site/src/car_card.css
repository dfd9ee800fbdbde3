.car { position: relative; display: flex; flex-direction: column; margin: 0; overflow: hidden }
.car:hover { border-color: var(--tone); box-shadow: 0 6px 18px #0002 }

/* The title's link covers the whole card. */
a { color: inherit; text-decoration: none }
a::after { content: ""; position: absolute; inset: 0; z-index: 1 }

.picture { order: -1; padding: 2.1rem 14% 0.6rem; background: var(--backdrop) }
.notes { position: absolute; inset: 0.6rem 0.6rem auto; display: flex; flex-wrap: wrap; gap: 0.25rem }

.details { display: grid; gap: 0.2rem; padding: 0.85rem 1rem 0.9rem }
h3 { font-size: 1.05rem }
.facts, .basis { color: var(--muted-foreground); font-size: 0.82rem }
.dissent { font-size: 0.82rem; font-weight: 700 }

.pricing { display: flex; align-items: center; justify-content: space-between; margin-top: 0.3rem }
.asking { font-size: 1.5rem; letter-spacing: -0.02em }
.gap { font-size: 0.86rem }
.gap b { color: var(--tone) }

.strip { margin-top: 0.3rem }
.track { stroke: var(--border); stroke-width: 2; stroke-linecap: round }
.span { stroke: var(--tone); stroke-width: 3 }
.other { fill: var(--muted-foreground); opacity: 0.55 }
.usual { stroke: var(--foreground); stroke-width: 2 }
.this { fill: var(--tone); stroke: var(--panel); stroke-width: 1.5 }
