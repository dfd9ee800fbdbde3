.verdict {
  display: inline-block;
  padding: 0.15rem 0.65rem;
  border-radius: 99px;
  background: var(--tone);
  color: var(--panel);
  font-size: 0.8rem;
  font-weight: 700;
  white-space: nowrap;
}

.badge { width: fit-content; font-size: 0.75rem; box-shadow: inset 0 0 0 1px color-mix(in srgb, currentColor 18%, transparent) }
.badge:not(.danger, .warning) { background: var(--panel) }
