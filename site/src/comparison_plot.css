section { padding: 0.7rem 1.1rem }
header { margin-bottom: 0.8rem; display: flex; flex-wrap: wrap; align-items: center; justify-content: space-between; gap: 0.4rem }

.legend, .legend span { display: flex; align-items: center; gap: 0.35rem; font-size: 0.8rem }
.legend { gap: 0.9rem }
.legend i { --size: 0.65rem }

section .plot { height: clamp(16rem, 40vh, 24rem); margin-right: 2.3rem }
.by-year { --label-shift: 0.15rem }

.diamond, .ring, .disc { width: var(--size); height: var(--size) }
.diamond { --size: 1.1rem; rotate: 45deg; border-radius: 2px; background: var(--tone) }
.ring { --size: 0.55rem; border: 1.5px solid var(--muted-foreground); border-radius: 50%; background: var(--panel) }
.disc { --size: 1.4rem; border-radius: 50%; background: var(--foreground) }

.mark, .stem, .tether, .usual-line { position: absolute }
.mark { translate: -50% 50% }
.mark.diamond { z-index: 2; pointer-events: none; box-shadow: 0 0 0 6px color-mix(in srgb, var(--tone) 28%, transparent) }

.mark.disc {
  z-index: 1;
  display: grid;
  place-content: center;
  min-width: 0;
  min-height: 0;
  padding: 0;
  border: 1px solid var(--panel);
  color: var(--panel);
  font-size: 0.7rem;
  font-weight: 700;
}

.disc[aria-pressed="true"] {
  border: 1px dashed var(--muted-foreground);
  background: var(--panel);
  color: var(--muted-foreground);
  text-decoration: line-through;
}

.disc.pointed { z-index: 3; box-shadow: 0 0 0 4px var(--highlight) }

.stem { width: 1px; translate: -50%; background: var(--muted-foreground) }
.stem.gap { width: 4px; background: var(--tone); opacity: 0.6 }
.tether { height: 1px; translate: 0 50%; background: var(--muted-foreground) }

.usual-line { inset-inline: 0; translate: 0 50%; border-top: 2px dashed var(--tone) }
.usual-line span { position: absolute; left: 100%; translate: 0.3rem -55%; color: var(--tone); font-size: 0.78rem; font-weight: 700; white-space: nowrap }

/* There's room for two lines, so that nothing shifts as the pointer moves. */
#readout { min-height: 2lh; color: var(--muted-foreground); font-size: 0.86rem }

@media (prefers-reduced-motion: no-preference) {
  .mark, .stem, .tether, .usual-line { transition: left 0.35s, margin-left 0.35s, bottom 0.35s, width 0.35s, height 0.35s }
}

/* A high-contrast theme would drop the marks' backgrounds, so they're drawn in its own colors. */
@media (forced-colors: active) {
  .legend i, .mark, .stem, .tether {
    --tone: Highlight;
    --highlight: Highlight;
    --foreground: CanvasText;
    --muted-foreground: CanvasText;
    --panel: Canvas;
    forced-color-adjust: none;
    outline-color: CanvasText;
  }

  .stem.gap { opacity: 1 }
}
