.chart {
  position: relative;
  margin: 0.5rem 0.25rem 1.6rem 3.2rem;
  border-bottom: 1px solid var(--muted-foreground);
  isolation: isolate;
}

.x-tick, .y-tick, span { position: absolute; font-size: 0.72rem }
.y-tick { inset-inline: 0; border-top: 1px solid var(--border) }
.x-tick { inset-block: 0; border-left: 1px solid var(--border) }

span { color: var(--muted-foreground); white-space: nowrap }
.y-tick span { right: 100%; translate: -0.4rem -50% }
.x-tick span { top: 100%; translate: var(--label-shift, -50%) 0.3rem }

/* A tick's width is the room for each character of its label. If a digit would fill that, the label
   is left out. The cap keeps a roomy tick from widening the page. */
.x-tick { container-type: inline-size; box-sizing: content-box; max-width: 2ch }

@container (width <= 1ch) {
  .x-tick span { display: none }
}
