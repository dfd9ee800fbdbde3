.choices { display: flex; flex-direction: column; gap: 0; width: min(26rem, 100vw); max-width: none; padding: 0 }
.sections { display: grid; flex: 1; grid-template-rows: auto auto 1fr; gap: 1.25rem; margin: 0; padding: 1.25rem; overflow-y: auto }
h2 { font: 700 1.5rem var(--font-display); outline: none }
p { margin-top: 0.4rem; color: var(--muted-foreground); font-size: 0.88rem }

fieldset { display: grid; gap: 0; min-width: 0; margin: 0; padding: 0; border: 0 }
legend, h3 { font-size: 1rem; font-weight: 700 }
label { display: flex; align-items: center; gap: 0.6rem; padding-block: 0.4rem; font-weight: 400 }
label small { margin-inline-start: auto; white-space: nowrap }

footer { display: flex; justify-content: space-between; margin: 0; padding: 0.75rem 1.25rem; border-top: 1px solid var(--border) }
