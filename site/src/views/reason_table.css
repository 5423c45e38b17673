.sets { padding-block: 0.35rem; font-size: 0.82rem; white-space: normal }
.sets i { color: var(--primary-text); font-weight: 700 }
.name { display: grid }
