.sets { display: grid; grid-template-columns: repeat(auto-fit, minmax(10rem, 1fr)); gap: 0.5rem }

.set {
  display: grid;
  align-content: start;
  gap: 0.25rem;
  margin: 0;
  padding: 0.6rem 0.65rem;
  border: 1px solid var(--border);
  border-radius: 8px;
  font-size: 0.8rem;
  line-height: 1.3;
}

.set > span { display: flex; gap: 0.35rem }
.set :global(svg) { flex: none }
.quickest { border-color: var(--ring) }
.quickest b { color: var(--primary-text) }
.complete { border-color: var(--success-mark); background: var(--success-soft) }
.complete b { color: var(--success) }
.ruled-out { background: var(--muted); color: var(--muted-foreground) }

.piece { display: flex; align-items: center; gap: 0.5rem; min-height: 2.9rem; margin: 0 }
.piece + .piece { border-top: 1px solid var(--border) }
.piece label { font-weight: 400 }
.piece > :first-child { flex: 1 }
.piece small { margin: 0 }
.reference { width: min(14rem, 45%) }
.struck { color: var(--muted-foreground); text-decoration: line-through }
.name { display: flex; align-items: center; gap: 0.5rem }
.already-had { font-size: 0.85rem; white-space: nowrap }

@media (width < 32rem) {
  .piece { flex-wrap: wrap; justify-content: end; padding-block: 0.5rem }
  .piece > :first-child { flex-basis: 100% }
  .reference { flex: 1 }
}
