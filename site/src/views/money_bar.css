.money-bar { display: flex; gap: 2px; height: var(--bar-height, 0.7rem) }
.money-bar > div { min-width: 2px; border-radius: 3px; background: var(--part) }

.parts { display: grid; grid-template-columns: 1fr; gap: 0.15rem; margin: 0 }
.parts > div { display: flex; justify-content: space-between }
.parts dt { color: inherit; font: inherit }
.parts dd { margin: 0 }

.parts > :not(.whole) dt::before {
  content: "";
  display: inline-block;
  width: 0.6rem;
  height: 0.6rem;
  margin-inline-end: 0.5rem;
  border-radius: 2px;
  background: var(--part);
}

.whole { margin-top: 0.25rem; padding-top: 0.35rem; border-top: 1px solid var(--input); font-weight: 650 }

.across { grid-template-columns: repeat(auto-fit, minmax(8rem, 1fr)); gap: 1rem }
.across > div { display: block }
.across dd { font: 700 1.5rem/1.3 var(--font-heading) }
.across .whole { margin: 0; padding: 0; border: 0 }
