.notes { white-space: pre-line; overflow-wrap: anywhere }
.empty .row { margin-top: 0.75rem }
.departures { display: grid; gap: 0.6rem; grid-template-columns: repeat(auto-fill, minmax(min(100%, 19rem), 1fr)) }
.departures:not(:has(button)) { display: none }

.departure {
  display: flex;
  align-items: center;
  gap: 0.75rem;
  padding: 0.65rem 0.9rem;
  border-radius: var(--radius);
  color: var(--gone-text);
  background: var(--gone-fill);
  text-align: start;
}

.departure:hover { box-shadow: inset 0 0 0 2px currentColor }
.departure span { display: grid; flex: 1; overflow-wrap: anywhere }
.departure small { color: inherit }
