.layout { display: grid; grid-template-columns: minmax(0, 1fr) 26rem; gap: 2rem; align-items: start; margin-top: 2rem }
.pile { display: grid; grid-template-columns: minmax(0, 1fr); gap: 2rem }

.figures { display: grid; grid-template-columns: repeat(auto-fit, minmax(8.5rem, 1fr)); gap: 1rem; margin: 0 }
.figures dt { color: var(--muted-foreground); font-size: 0.75rem; font-weight: 600; letter-spacing: 0.06em; text-transform: uppercase }
.figures dd { margin: 0 }
.big { font: 700 clamp(1.4rem, 3vw, 2rem)/1.25 var(--font-heading) }

.week { display: grid; gap: 0.55rem; margin: 0 }
.week li { display: grid; grid-template-columns: 3.4rem 1fr 2.8rem; gap: 0 0.5rem; align-items: center; margin: 0 }
.week .cases { grid-column: 2 / -1; min-width: 0; overflow-wrap: anywhere }
.week .figure { text-align: end; font-weight: 600 }

@media (width < 62rem) {
  .layout { grid-template-columns: minmax(0, 1fr) }
}
