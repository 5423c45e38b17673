@import "stet/look";

@palette { color: #0f6466; gray: warm }

:root {
  --font-heading: "Iowan Old Style", Charter, Georgia, "Liberation Serif", serif;
  --paper: light-dark(#f6f4ef, #141312);
  --tray: light-dark(#ebe8e0, #0d0c0b);
}

body { background: var(--paper) }
h1 { font-size: 2.1rem; letter-spacing: -0.01em }
h2 { font: 700 1.45rem/1.25 var(--font-heading) }
h3 { font: 700 1.2rem/1.25 var(--font-heading) }

.shell > header { background: var(--card); padding-inline: clamp(1rem, 3vw, 2rem) }
.brand { font-family: var(--font-heading); font-size: 1.2rem }
main.flow { max-width: 82rem }
main.flow section { border-top: 0 }

.panel {
  background: var(--card);
  border: 1px solid var(--border);
  border-radius: 12px;
  padding: 1.1rem 1.25rem;
}

.bare { list-style: none; margin: 0; padding: 0 }
.figure { font-variant-numeric: tabular-nums; white-space: nowrap }

/* A list of cases, each with a line of detail under its name and a badge at its end. */
.rows { list-style: none; margin: 0; padding: 0; overflow: hidden }
.rows > li { position: relative; display: flex; align-items: center; gap: 0.75rem; margin: 0; padding: 0.75rem 1.25rem }
.rows > li + li { border-top: 1px solid var(--border) }
.rows > li:has(.case-link):hover { background: var(--muted) }
.rows > li > div { flex: 1; min-width: 0; display: grid; justify-items: start }
.rows small { color: var(--muted-foreground) }
