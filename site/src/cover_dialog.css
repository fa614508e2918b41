.part-times { display: flex; flex-wrap: wrap; align-items: end; gap: 0.5rem }
.part-times > :global(div) { flex: 1 1 7rem }
.hint { margin-block-end: 0 }

.candidates { display: grid; gap: 0.375rem; margin: 0; padding: 0; border: 0 }

.candidates label {
  display: flex;
  align-items: center;
  gap: 0.75rem;
  padding: 0.5rem 0.75rem;
  border: 1px solid var(--border);
  border-radius: var(--radius);
  cursor: pointer;
}

.candidates label:has(:checked) { border-color: var(--primary); background: var(--accent) }

.candidates label:has(:disabled) {
  border-style: dashed;
  color: var(--muted-foreground);
  cursor: not-allowed;
}

.who { display: grid }
.who small { color: var(--muted-foreground); font-weight: 400 }
