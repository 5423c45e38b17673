label, input { width: 100%; max-width: none }
label { grid-template-columns: 1fr; column-gap: 0 }
dl { display: grid; grid-template-columns: 1fr; gap: 0.15rem; margin: 0 }
dl > div { display: flex; justify-content: space-between; gap: 0.5rem }
dt { color: inherit; font: inherit }
dd { margin: 0 }
.sum { margin-top: 0.25rem; padding-top: 0.35rem; border-top: 1px solid var(--input); font-weight: 650 }
