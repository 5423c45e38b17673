.case-card { flex: 1; min-width: 0; display: grid; gap: 0.4rem; padding: 0.7rem; --bar-height: 0.35rem }
.name { display: grid; justify-items: start }
.name :global(.case-link) { margin-inline-end: 1.2rem }
.amount b { font: 700 1.25rem var(--font-heading) }
.evidence { display: flex; gap: 0.35rem; line-height: 1.35 }
.evidence :global(svg) { flex: none }
.row { gap: 0.25rem }
