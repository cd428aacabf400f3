.stretch-head { display: flex; align-items: center; min-height: 1.875rem }
.stretch-head strong { flex: 1; font-size: 0.875rem; font-weight: 600 }

.week { display: grid; grid-template-columns: repeat(5, 1fr); gap: 3px; margin: 0; padding: 0 }

.week li {
  display: grid;
  margin: 0;
  padding: 0.25rem 0;
  border-radius: 5px;
  background: var(--fill);
  color: var(--ink);
  font-size: 0.8125rem;
  font-weight: 700;
  line-height: 1.25;
  text-align: center;
}

.week .tone-none { outline: 1px dashed var(--border); outline-offset: -1px }
.week small { font-size: 0.6875rem; font-weight: 400; color: inherit }
