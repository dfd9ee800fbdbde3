section { display: grid; gap: 0.4rem; padding: 0.8rem 1.1rem }

dl { display: grid; grid-template-columns: 2fr 4fr }
dl > :first-child { padding-inline-end: 1.5rem }
dt, #basis, #untouched { letter-spacing: 0; color: var(--muted-foreground); font-size: 0.82rem; font-weight: 400 }
dd { font-size: clamp(1.4rem, 3vw, 2rem); font-weight: 700; letter-spacing: -0.02em; line-height: 1.15 }

.outcome { display: flex; align-items: center; gap: 0.6rem; color: var(--tone); font-size: clamp(0.8rem, 2.5vw, 1rem) }
#rough { font-size: 0.82rem }

/* Words that a strike can make wrap have room for it, so that nothing moves from under the pointer. */
.outcome { min-height: 2lh }
#rough { min-height: 1lh }

@media (width < 28rem) {
  #rough { min-height: 2lh }
}

@media (width < 24rem) {
  #basis { min-height: 2lh }
}

/* The verdict stays in view, so that the buyer can watch it change from any row of the table. */
@media (height >= 32rem) {
  section { position: sticky; top: 0.25rem; z-index: 5; box-shadow: 0 4px 14px #0001 }

  /* A control that gets the focus is scrolled clear of it. */
  :global(html:has(#usual)) { scroll-padding-top: 11rem }
  :global(html:has(#untouched, #rough)) { scroll-padding-top: 13.5rem }
  :global(html:has(#rough + #untouched)) { scroll-padding-top: 16rem }
}
