/* The rota has a column for each day, and on a narrow screen a row. */
.week { display: grid; gap: 1rem 0.5rem }
.week > section { display: grid; gap: 0.5rem; align-content: start; justify-items: start }

.week h2 {
  width: 100%;
  padding-block-end: 0.375rem;
  border-block-end: 2px solid var(--border);
  color: var(--muted-foreground);
  font-size: 0.875rem;
}

.week .today h2 { border-color: var(--primary); color: var(--primary-text) }

@media (width >= 64rem) {
  .week { grid-template-columns: repeat(7, minmax(0, 1fr)) }
}
