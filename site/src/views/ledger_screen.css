#totals { --bar-height: 1.6rem }
.case { display: grid; justify-items: start; min-width: 9rem; padding-block: 0.2rem }
