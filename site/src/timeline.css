.timeline {
  position: relative;
  height: 2.5rem;
  overflow: hidden;
  border-radius: 0.5rem;
  background: var(--day);
}

.bar {
  position: absolute;
  inset-block: 0;
  display: flex;
  align-items: center;
  container-type: inline-size;
}

.bar > span {
  overflow: hidden;
  padding-inline: 0.375rem;
  font-size: 0.75rem;
  font-weight: 600;
  text-overflow: ellipsis;
  white-space: nowrap;
}

/* A name can be cut short, but a time can't. */
@container (width < 8rem) {
  .rest > span { display: none }
}

@container (width < 3rem) {
  .bar > span { display: none }
}

.private {
  background: repeating-linear-gradient(135deg, var(--hatch) 0 2px, transparent 2px 7px), var(--muted);
}

.night { background: var(--night) }
.work { background: var(--work) }
.quiet { background: var(--quiet) }
.rest { background: var(--rest); color: var(--on-rest) }

.bar.work { min-width: 3px; inset-block: 0.25rem; border-radius: 2px }
.bar.rest { inset-block: 0.5rem; justify-content: end; border-radius: 0 1rem 1rem 0 }
.bar.quiet { inset-block: 2.1875rem 0.125rem; border-radius: 2px }
.now { position: absolute; inset-block: 0; width: 2px; background: var(--now) }

.shift-lane { position: relative; height: 1.375rem }
.shift-lane:empty { display: none }
.staffed, .uncovered, .handed-over { border: 1px solid var(--border); border-radius: 0.25rem }
.staffed { border-color: var(--quiet); background: var(--shift) }
.uncovered { border-color: var(--gap-edge); background: var(--gap-fill); color: var(--gap-text) }

.handed-over {
  border-style: dashed;
  border-color: var(--muted-foreground);
  color: var(--muted-foreground);
}

.axis { position: relative; height: 1.125rem; color: var(--muted-foreground); font-size: 0.6875rem }
.axis > span { position: absolute; translate: -50%; white-space: nowrap }

.legend {
  display: flex;
  flex-wrap: wrap;
  gap: 0.25rem 1rem;
  padding: 0;
  list-style: none;
  color: var(--muted-foreground);
  font-size: 0.75rem;
}

.legend li { display: flex; align-items: center; gap: 0.375rem }
.legend i { width: 0.875rem; height: 0.625rem; border-radius: 2px }
.legend .now-key { width: 2px; background: var(--now) }
.legend .quiet { height: 3px }

@media (width < 48rem) {
  .axis > span:nth-child(even) { display: none }
}
