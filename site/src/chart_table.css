/* The data table draws most of the cells, so these rules reach them with :global. */
.chart { padding: 0.75rem 1.25rem 1rem; --background: var(--card) }

/* The table gives itself a width that suits text, and these columns can be much narrower. */
.chart :global(table) { width: 100% !important; min-width: 0 !important; table-layout: auto }
.chart :global(tr) { --row-background: var(--card) }
.chart :global(td) { height: auto; padding: 3px; border: 0; background: var(--card) }
.chart :global(td:first-child) { width: 13rem; min-width: 12rem; padding-inline: 0 0.5rem; line-height: 1.25; white-space: normal; overflow-wrap: anywhere }
.chart th { padding: 0.4rem 0 0.5rem; border: 0; box-shadow: none; background: var(--card) }
.chart small { display: block; color: var(--muted-foreground); font-weight: 400 }
.chart th.night { color: var(--foreground); text-align: center }

.square {
  display: flex;
  align-items: center;
  justify-content: center;
  gap: 0.35rem;
  width: 100%;
  min-width: 5.5rem;
  height: 2.5rem;
  border-radius: calc(var(--radius) * 0.7);
  font-variant-numeric: tabular-nums;
  white-space: nowrap;
}

.square:hover { box-shadow: inset 0 0 0 2px currentColor }
.is-nobody_there { color: var(--muted-foreground); background: var(--muted) }
.is-covered { color: var(--covered-text); background: var(--covered-fill) }
.is-short { color: var(--short-text); background: var(--short-fill); font-weight: 600 }
.is-gone_home { color: var(--gone-text); background: var(--gone-fill); font-weight: 600 }

/* A stay is one bar, made of a piece for each night, so only its two ends are rounded. */
.chart .stay td:not(:first-child) { padding-inline: 0 }
.chart :global(:not(.stay)) + .stay td { padding-top: 1.25rem }
.bar { display: block; height: 0.85rem; margin-inline: 3px; border-radius: 1rem; background: var(--stay-fill) }
td:has(.bar) + td .bar { margin-inline-start: 0; border-start-start-radius: 0; border-end-start-radius: 0 }
td:has(+ td .bar) .bar { margin-inline-end: 0; border-start-end-radius: 0; border-end-end-radius: 0 }

.legend { max-width: none; margin-top: 1rem; padding-top: 0.9rem; border-top: 1px solid var(--border) }
.legend small { margin-inline-end: auto }
.square, .bar, .badge { print-color-adjust: exact }

@media (max-width: 48rem) {
  .chart { padding-inline: 0.75rem; font-size: 0.85rem }
  .chart :global(td:first-child) { width: 4.75rem; min-width: 4.75rem; padding-inline: 0 }
  .chart th.night { font-size: 0.75rem }
  .night span { display: block }
  .night small { font-size: 0.65rem; white-space: nowrap }
  .chart :global(td) small { display: none }
  .square { flex-direction: column; gap: 0; min-width: 2.75rem; height: 2.75rem; font-size: 0.75rem }
}
