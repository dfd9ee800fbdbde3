.method { width: min(38rem, 100vw - 2rem) }
h2 { font: 700 1.5rem var(--font-display); outline: none }
ol, ul { display: grid; gap: 0.6rem; margin-block: 1rem }
b { display: block }
