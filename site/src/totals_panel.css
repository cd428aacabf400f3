.totals { display: grid; grid-template-columns: repeat(auto-fit, minmax(9.5rem, 1fr)); gap: 0.75rem; padding: 0 }

.totals li {
  display: flex;
  flex-direction: column;
  gap: 0.25rem;
  margin: 0;
  padding: 0.75rem 1rem;
  border: 1px solid var(--border);
  border-top: 3px solid var(--strong);
  border-radius: var(--radius);
  background: var(--card);
}

.totals h2 { margin: 0; font-size: 0.875rem; font-weight: 600 }
.totals p { margin: 0; color: var(--muted-foreground) }
.totals strong { font-size: 1.75rem; line-height: 1.1; color: var(--foreground) }
.totals small:first-of-type { margin-top: auto }

.gauge { display: flex; height: 6px; overflow: hidden; border-radius: 3px; background: var(--muted) }
.allowed { background: var(--strong) }
.excess { background: var(--destructive) }
.uncertain { background: repeating-linear-gradient(120deg, var(--strong) 0 2px, transparent 2px 4px) }
