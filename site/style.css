@import "stet/look";

@palette { color: #14664a; gray: warm }

/* Each view's own styles are beside it in src/. These are the ones that they share. */
:root {
  --radius: 10px;
  --font-sans: Inter, -apple-system, "Segoe UI", Roboto, "Helvetica Neue", Arial, sans-serif;
  --font-display: "Iowan Old Style", Charter, Georgia, "Times New Roman", serif;
  --paper: light-dark(#f6f4ee, #151614);
  --panel: light-dark(#fff, #1f211e);
  --backdrop: light-dark(#eceae1, #3b3f39);
  --highlight: #f2b632;
  --below: light-dark(#0b7249, #5bd39b);
  --above: light-dark(#b3362a, #ff8f80);
}

html, body { background: var(--paper) }
h1, h2, h3, p, dl, dd, figure { margin: 0 }

h1 {
  font: 700 clamp(1.9rem, 4vw, 2.75rem) / 1.1 var(--font-display);
  letter-spacing: -0.02em;
}

.page { max-width: 80rem; margin-inline: auto; padding-inline: clamp(1rem, 3vw, 2rem) }

.panel { background: var(--panel); border: 1px solid var(--border); border-radius: 14px }

[data-verdict] { --tone: var(--muted-foreground) }
[data-verdict="great"] { --tone: var(--below) }
[data-verdict="good"] { --tone: light-dark(#4a7a16, #a6d56a) }
[data-verdict="fair"] { --tone: light-dark(#47668a, #9dbbe0) }
[data-verdict="high"] { --tone: light-dark(#a05c06, #f0b457) }
[data-verdict="steep"] { --tone: var(--above) }
