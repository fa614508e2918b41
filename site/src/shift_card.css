.shift {
  position: relative;
  padding: 0.5rem 0.625rem;
  border: 1px solid var(--border);
  border-radius: var(--radius);
  background: var(--card);
  font-size: 0.875rem;
  overflow-wrap: anywhere;
}

.shift > b { display: block; padding-inline-end: 1.25rem }
.shift > p { margin: 0.375rem 0 0 }

.shift > small, .shift > p > small {
  display: block;
  color: var(--muted-foreground);
  font-size: 0.75rem;
}

.shift > .more { position: absolute; inset-block-start: 0.125rem; inset-inline-end: 0.125rem }
.shift.over { background: none; color: var(--muted-foreground) }
.shift.needs-cover { border-color: var(--gap-edge); background: var(--gap-fill) }
.shift .gap b { color: var(--gap-text) }
.shift > .assign { width: 100%; min-height: 1.875rem; padding-block: 0; margin-block-start: 0.5rem }

.uncovered-row {
  display: flex;
  flex-wrap: wrap;
  align-items: center;
  gap: 0.5rem 0.875rem;
  padding: 0.75rem 1rem;
  border: 1px solid var(--gap-edge);
  border-radius: var(--radius);
  background: var(--gap-fill);
  overflow-wrap: anywhere;
}

.uncovered-row > :global(svg) { width: 1.25rem; height: 1.25rem; color: var(--gap-text) }
.uncovered-row > div { flex: 0 1 16rem }
.uncovered-row > div > small { display: block; color: var(--muted-foreground) }
.uncovered-row > .runs { flex: 1 1 14rem }
.runs > p { margin: 0 }
.runs > .gap { color: var(--gap-text); font-weight: 500 }
.runs > .part, .runs > .stint { font-size: 0.875rem }

@media (width < 48rem) {
  .uncovered-row > .assign { flex: 1 1 70% }
}
