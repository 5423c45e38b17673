.exhibits { margin: 0; padding: 0.7rem 1rem 0.7rem 2.2rem; border-radius: 8px; background: var(--muted); overflow-wrap: anywhere }
.exhibits ::marker { color: var(--primary-text); font-weight: 700 }
