.minutes-done { display: flex; align-items: center; gap: 0.35rem; white-space: nowrap }
.minutes-done input { width: 3.6rem; text-align: end }
small { margin: 0 }
