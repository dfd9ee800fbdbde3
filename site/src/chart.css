.chart {
  position: relative;
  margin: 0.5rem 0.25rem 1.6rem 3.2rem;
  border-bottom: 1px solid var(--muted-foreground);
  isolation: isolate;
}

.x-tick, .y-tick, span { position: absolute }
.y-tick { inset-inline: 0; border-top: 1px solid var(--border) }
.x-tick { inset-block: 0; border-left: 1px solid var(--border) }

span { color: var(--muted-foreground); font-size: 0.72rem; white-space: nowrap }
.y-tick span { right: 100%; translate: -0.4rem -50% }
.x-tick span { top: 100%; translate: var(--label-shift, -50%) 0.3rem }
