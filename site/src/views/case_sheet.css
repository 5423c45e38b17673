.case-sheet {
  display: flex;
  flex-direction: column;
  gap: 0;
  width: min(60rem, 100vw);
  max-width: none;
  padding: 0;
  overflow: hidden;
  background: var(--paper);
}

.case-sheet > :global(dialog) { margin: auto }

.heading { display: grid; gap: 0.8rem; margin: 0; padding: 1.1rem 1.5rem; border-bottom: 1px solid var(--border); background: var(--card) }
.title { display: flex; align-items: start; gap: 0.25rem }
.title hgroup { flex: 1; min-width: 0; overflow-wrap: anywhere }
h2 { font-size: 1.75rem }

.stages { display: flex; margin-inline-end: auto; font-size: 0.8rem }

.stages li {
  margin: 0 -4px 0 0;
  padding: 0.25rem 1.1rem;
  background: var(--secondary);
  color: var(--muted-foreground);
  clip-path: polygon(0 0, calc(100% - 8px) 0, 100% 50%, calc(100% - 8px) 100%, 0 100%, 8px 50%);
}

.stages [aria-current] { background: var(--primary); color: var(--primary-foreground); font-weight: 600 }

.body {
  flex: 1;
  display: grid;
  grid-template-columns: minmax(0, 1fr) 21rem;
  gap: 1rem;
  align-content: start;
  align-items: start;
  margin: 0;
  padding: 1rem 1.5rem;
  overflow-y: auto;
}

@media (width < 50rem) {
  .heading, .body { padding-inline: 0.9rem }
  .body { grid-template-columns: minmax(0, 1fr) }
  .stages li:not([aria-current]) { display: none }
}
