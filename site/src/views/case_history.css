li { display: grid; grid-template-columns: 4rem 1fr }
time { color: var(--muted-foreground) }
span { overflow-wrap: anywhere }
