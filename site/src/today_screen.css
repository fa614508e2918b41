.group { display: grid; gap: 0.625rem; margin-block: 1.75rem }
.group > * { margin: 0 }

.uncovered-list { display: grid; gap: 0.5rem; padding: 0; list-style: none }
