.team-night { --names: 13.5rem; display: grid; gap: 0; padding-block: 1rem }
.team-night > ul { margin: 0 0 0.75rem; padding: 0; list-style: none }

.team-night li {
  display: grid;
  grid-template-columns: var(--names) minmax(0, 1fr);
  align-items: center;
  padding-block: 0.625rem;
  border-block-end: 1px solid var(--border);
}

.scale { margin-inline-start: var(--names) }

.person {
  display: flex;
  align-items: center;
  gap: 0.625rem;
  padding-inline-end: 0.75rem;
  overflow-wrap: anywhere;
}

.person > div { display: grid; gap: 0.125rem; justify-items: start }
.person a { color: inherit; text-decoration: none }
.person a:hover { text-decoration: underline }
.person .status { font-size: 0.8125rem }
.lanes { display: grid; gap: 0.25rem }

@media (width < 48rem) {
  .team-night li { grid-template-columns: minmax(0, 1fr); gap: 0.5rem }
  .scale { margin-inline-start: 0 }
}
