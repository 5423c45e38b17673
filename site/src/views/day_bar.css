.day-bar { display: flex; gap: 3px; height: 3.9rem }
.day-bar:empty { display: none }

.day-bar > div {
  container-type: inline-size;
  display: grid;
  align-content: center;
  border-radius: 7px;
  font-size: 0.82rem;
}

.day-bar > div > * { margin-inline: 0.65rem; overflow: hidden; text-overflow: ellipsis; white-space: nowrap }
.booked { background: var(--primary); color: var(--primary-foreground) }
.spent { background: var(--success-soft); color: var(--success) }
.free { background: var(--secondary); color: var(--muted-foreground) }

.unfinished {
  background-image: repeating-linear-gradient(-45deg, #fff2 0 6px, transparent 6px 12px);
}

.thin { gap: 2px; height: 0.8rem }
.thin > div { border-radius: 3px }
.thin > div > * { display: none }

@container (width < 3.6rem) {
  .day-bar > div > * { display: none }
}
