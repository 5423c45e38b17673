@import "stet/look";

@palette { color: #0f6466; gray: warm }

:root {
  --font-heading: "Iowan Old Style", Charter, Georgia, "Liberation Serif", serif;
  --paper: light-dark(#f6f4ef, #141312);
  --tray: light-dark(#ebe8e0, #0d0c0b);
}

body { background: var(--paper) }
h1 { font-size: 2.1rem; letter-spacing: -0.01em }
h2 { font: 700 1.45rem/1.25 var(--font-heading) }
h3 { font: 700 1.2rem/1.25 var(--font-heading) }

.shell > header { background: var(--card); padding-inline: clamp(1rem, 3vw, 2rem) }
.brand { font-family: var(--font-heading); font-size: 1.2rem }

/* Just above a phone's width, the bar has no room for these. */
@media (48rem < width < 60rem) { .shell > header :is(nav svg, .primary .wide-only) { display: none } }

main.flow { max-width: 82rem }
main.flow section { border-top: 0 }

.panel {
  --background: var(--card);
  background: var(--card);
  border: 1px solid var(--border);
  border-radius: 12px;
  padding: 1.1rem 1.25rem;
  max-width: none;
}

/* Toasts stay clear of the buttons at the foot of a case. */
.toasts { --toasts-inset: auto auto 1rem 1rem }
@media (width < 80rem) { .toasts { --toasts-inset: auto 1rem 7.5rem auto } }

.form-dialog { width: min(39rem, 100vw - 1.5rem); max-width: none }
.form-dialog footer .danger { margin-inline-end: auto }
.fields { display: grid; grid-template-columns: repeat(auto-fill, minmax(var(--field-width, 12rem), 1fr)); gap: 0.9rem; align-items: end }
.fields :is(input, select) { width: 100%; min-width: 0 }

.bare { list-style: none; margin: 0; padding: 0 }
.figure { font-variant-numeric: tabular-nums; white-space: nowrap }

/* A list of cases, each with a line of detail under its name and a badge at its end. */
.rows { list-style: none; margin: 0; padding: 0; overflow: hidden }
.rows > li { position: relative; display: flex; align-items: center; gap: 0.75rem; margin: 0; padding: 0.75rem 1.25rem }
.rows > li + li { border-top: 1px solid var(--border) }
.rows > li:has(.case-link):hover { background: var(--muted) }
.rows > li > div { flex: 1; min-width: 0; display: grid; justify-items: start }
.rows small { color: var(--muted-foreground) }

/* A case's name opens it, and so does the rest of its row. */
.case-link { font-weight: 650; text-align: start; overflow-wrap: anywhere; white-space: normal; cursor: pointer }
:is(.rows, .task) .case-link::after { content: ""; position: absolute; inset: 0 }

.part-refunded { --part: light-dark(#4f8fd6, #6aa7ea) }
.part-conceded { --part: light-dark(#e0a030, #e8b04c) }
.part-won { --part: light-dark(#2c9a5f, #4cc183) }
.part-lost { --part: light-dark(#cf4a44, #ea6f68) }
.part-open { --part: light-dark(#b9b4a8, #69655d) }
