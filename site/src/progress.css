.progress {
  display: flex;
  flex-wrap: wrap;
  align-items: baseline;
  gap: 0.5rem 0.75rem;
  padding: 0.625rem 0.75rem 0.625rem 1rem;
  border-radius: var(--radius);
  background: var(--muted);
}

.progress-text { flex: 1 1 16rem }
.progress-text p { margin: 0; max-width: none }
.changes { margin: 0.375rem 0 0; font-size: 0.875rem }
