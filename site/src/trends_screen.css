.strip {
  display: inline-grid;
  grid-template-columns: repeat(28, minmax(0, 0.75rem));
  gap: 2px;
  vertical-align: middle;
}

.square { height: 1.375rem; border-radius: 2px }
.undisturbed { background: var(--border) }
.long_enough { background: var(--quiet) }
.too_short { background: var(--work) }

.key { color: var(--muted-foreground); font-size: 0.75rem }
.key span { display: flex; align-items: center; gap: 0.375rem }
.key .square { width: 0.625rem; height: 0.875rem }
