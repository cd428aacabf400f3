.employee { display: flex; align-items: center; gap: 0.625rem }
.employee small { display: block; font-weight: 400 }
.country-badges { display: flex; flex-wrap: wrap; gap: 0.25rem }
.stats { margin-bottom: 1.5rem }
