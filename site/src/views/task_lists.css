ol { counter-reset: task; --gap: 0.6rem }

.task { position: relative; display: flex; gap: 1rem; counter-increment: task }
.task:hover { border-color: var(--ring) }
.task :global(.case-link) { font-size: 1.05rem }

.task::before {
  content: counter(task);
  flex: none;
  min-width: 1.2rem;
  color: var(--primary-text);
  font: 700 1.6rem/1 var(--font-heading);
}

.what { flex: 1; min-width: 0; display: grid; gap: 0.15rem }
.to-do { display: flex; flex-wrap: wrap; gap: 0.35rem; margin-top: 0.45rem }

.to-do li {
  display: flex;
  align-items: center;
  gap: 0.35rem;
  margin: 0;
  padding: 0.15rem 0.55rem;
  border: 1px dashed var(--input);
  border-radius: 6px;
  font-size: 0.82rem;
}

.part-only { margin-top: 0.35rem }
.alert { max-width: none }

.worth { display: grid; align-content: space-between; justify-items: end }
.worth strong { font-size: 1.15rem }
.time { margin-top: 0.45rem; font-weight: 600 }

@media (width < 40rem) {
  .task { display: grid; grid-template-columns: auto 1fr; gap: 0.6rem }
  .worth { grid-column: 2; display: flex; flex-wrap: wrap; align-items: baseline; gap: 0 0.6rem }
  .worth small { order: 1; width: 100% }
  .time { margin: 0 0 0 auto }
}
