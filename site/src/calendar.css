.months {
  display: grid;
  grid-template-columns: repeat(auto-fill, minmax(13.25rem, 1fr));
  gap: 1.25rem 1.5rem;
  user-select: none;
}

.month { display: grid; grid-template-columns: repeat(7, minmax(0, 1fr)); gap: 2px; align-content: start }
.month h3 { grid-column: 1 / -1; margin: 0 0 0.125rem; font-size: 0.9375rem }
.weekday { font-size: 0.6875rem; text-align: center; color: var(--muted-foreground) }

.day {
  display: flex;
  flex-direction: column;
  align-items: center;
  justify-content: center;
  gap: 1px;
  min-height: 0;
  aspect-ratio: 1;
  padding: 0;
  border-radius: 5px;
  font-size: 0.75rem;
  font-variant-numeric: tabular-nums;
  line-height: 1;
  cursor: pointer;
}

.day small { font-size: 0.5625rem; font-weight: 700; line-height: 1; color: inherit }
.day small:empty { display: none }
.day:hover, .dragged { outline: 2px solid var(--primary); outline-offset: -1px }

.day, .swatch { position: relative; background: var(--fill); color: var(--ink) }
.unexplained { border: 1px dashed color-mix(in oklch, var(--destructive) 45%, transparent); color: var(--destructive) }
.disputed { background: var(--foreground); color: var(--background) }

.dated::after {
  content: "";
  position: absolute;
  inset: 2px 2px auto auto;
  width: 4px;
  height: 4px;
  border-radius: 50%;
  background: currentColor;
}

.legend { display: flex; flex-wrap: wrap; gap: 0.375rem 1rem; margin: 0; padding: 0; font-size: 0.8125rem }
.legend li { display: flex; align-items: center; gap: 0.375rem; margin: 0; color: var(--muted-foreground) }
.swatch { width: 0.9375rem; height: 0.9375rem; border-radius: 4px }

@media print {
  .months { grid-template-columns: repeat(3, 1fr); gap: 0.75rem }
  .month { break-inside: avoid }
}
