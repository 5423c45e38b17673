.notice { max-width: none; margin: 0; padding: 0.45rem 1rem; background: var(--selected); text-align: center }
.notice.danger { background: var(--destructive-soft) }
