.columns { align-items: start; --gap: 1rem; --column-width: 22rem }
h3 { display: flex; align-items: center; gap: 0.5rem; color: var(--primary-text); font-size: 1.05rem }
h3.second { margin-top: 0.75rem }
.questions { border-color: var(--primary); box-shadow: 0 0 0 1px var(--primary) }
.for-all { margin-inline-start: auto }
.tick { display: flex; flex: 1 1 14rem; align-items: start; gap: 0.75rem; font-weight: 400 }
.tick input { width: 1.25rem; height: 1.25rem; margin-top: 0.1rem }
.tick:has(:checked) strong { color: var(--muted-foreground); text-decoration: line-through }
