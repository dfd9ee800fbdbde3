p { display: flex; justify-content: space-between; font-size: 0.9rem }
.wording { color: var(--muted-foreground) }

.bars { display: flex; align-items: end; gap: 1px; height: 2.1rem; margin: 0.3rem 3px 0 }
.bars span { flex: 1; border-radius: 2px 2px 0 0; background: var(--border) }
.bars .within { background: color-mix(in srgb, var(--below) 45%, var(--panel)) }

@media (forced-colors: active) {
  .bars span { background: color-mix(in srgb, CanvasText 50%, Canvas); forced-color-adjust: none }
  .bars .within { background: CanvasText }
}

input { display: block; width: 100%; margin: 0 }
