/* This is dark in either theme, since it's read in bed. */
.own-status {
  display: flex;
  flex-wrap: wrap;
  align-items: center;
  gap: 1.25rem;
  margin-block-end: 2rem;
  padding: 1.5rem;
  border-radius: 1rem;
  background: var(--night-sky);
}

.symbol { width: 2.75rem; height: 2.75rem; color: var(--rest) }
.symbol.paged { color: var(--work) }
.words { flex: 1 1 12rem }
.words h2 { margin: 0; color: #fff; font-size: 1.625rem }
.words p { margin: 0.25rem 0 0; color: #c7d2fe }
.actions { display: grid; flex: 0 1 15rem; gap: 0.25rem }

.big {
  min-height: 3.25rem;
  border-color: transparent;
  background: var(--work);
  color: #331400;
  font-size: 1.0625rem;
  font-weight: 600;
}

.big:hover { background: #fdba74 }

.quiet {
  border-color: transparent;
  background: none;
  box-shadow: none;
  color: #e0e7ff;
  text-decoration: underline;
}

.next-shift {
  flex-basis: 100%;
  max-width: none;
  margin: 0;
  padding-block-start: 1rem;
  border-block-start: 1px solid #ffffff26;
  color: #c7d2fe;
}

.next-shift b { color: #fff }

@media (width < 48rem) {
  .actions { flex-grow: 1 }
}
