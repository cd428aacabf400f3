.disagreement {
  display: grid;
  gap: 0.5rem;
  padding-top: 0.75rem;
  border-top: 1px solid var(--border);
  font-size: 0.875rem;
  overflow-wrap: anywhere;
}

.disagreement p { margin: 0 }
.when { display: grid; align-content: start }

.version {
  display: flex;
  align-items: start;
  gap: 0.5rem;
  padding: 0.625rem 0.75rem;
  border: 1px solid var(--border);
  border-radius: var(--radius);
}

.version > div { display: grid; flex: 1; gap: 0.375rem }
.counted { border-color: var(--success) }

@media (min-width: 44rem) {
  .disagreement { grid-template-columns: 8rem 1fr 1fr }
  .verdict { grid-column: 2 / -1 }
}

@media print {
  input { display: none }
}
