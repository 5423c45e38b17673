.next-steps { margin: 0; padding: 0.8rem 1.5rem; border-top: 1px solid var(--border); background: var(--card) }

@media (width < 50rem) {
  .next-steps { padding-inline: 0.9rem }
  .next-steps button, .end { flex: 1 1 auto }
}
