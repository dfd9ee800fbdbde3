.overview { display: flex; flex-wrap: wrap; gap: 0.5rem 1.5rem; padding: 0.8rem 1rem; container-type: inline-size }

figure { --axis: 4rem; flex: 99 1 24rem }
figcaption { margin: 0; color: var(--muted-foreground); font-size: 0.82rem }
figure .scatter { height: 9.5rem; margin-left: var(--axis) }

svg { position: absolute; inset: 0; width: 100%; height: 100% }
svg.pointing { cursor: pointer }
path { stroke: var(--tone); stroke-width: 4.5; stroke-linecap: round; vector-effect: non-scaling-stroke; opacity: 0.75 }
.sparse path { stroke-width: 8 }

.callout {
  position: absolute;
  width: 14px;
  height: 14px;
  translate: -50% 50%;
  border: 3px solid var(--foreground);
  border-radius: 50%;
  pointer-events: none;
}

.callout p {
  position: absolute;
  left: 1rem;
  display: grid;
  translate: 0 -42%;
  padding: 0.3rem 0.6rem;
  border-radius: 6px;
  background: var(--foreground);
  color: var(--panel);
  font-size: 0.8rem;
  white-space: nowrap;
}

.callout .leftward { left: auto; right: 1rem }

/* With no room beside its dot, a callout goes over or under it. It's as far across the figure as the
   dot is across the chart, so at either end it lines up with the figure's edge. */
@container (width < 36rem) {
  .callout p, .callout .leftward {
    inset: auto auto 1rem calc(50% - var(--axis) * (1 - var(--across)));
    width: max-content;
    max-width: 100cqw;
    translate: calc(-100% * var(--across));
    white-space: normal;
  }

  .callout .downward { top: 1rem; bottom: auto }
}

.picks { display: flex; flex: 1 1 15.5rem; flex-wrap: wrap; gap: 0.5rem }

.pick {
  display: grid;
  flex: 1 1 8rem;
  align-content: center;
  padding: 0.5rem 0.8rem;
  border-radius: var(--radius);
  background: color-mix(in srgb, var(--tone) 9%, var(--panel));
  color: inherit;
  font-size: 0.88rem;
  text-decoration: none;
}

.pick:hover b { text-decoration: underline }
.pick small { color: var(--muted-foreground) }
.pick span { color: var(--tone) }
