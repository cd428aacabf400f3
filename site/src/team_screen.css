.employee { display: flex; align-items: center; gap: 0.625rem }
.employee small { display: block; font-weight: 400 }
.country-chips { display: flex; flex-wrap: wrap; gap: 0.25rem }
.over { --fill: var(--destructive); --ink: var(--background) }
