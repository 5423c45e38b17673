.stepper { display: flex; align-items: center }
.muted { flex: 1; margin-inline-end: 0.75rem; white-space: nowrap }
output { min-width: 6rem; font-weight: 600; text-align: center }
