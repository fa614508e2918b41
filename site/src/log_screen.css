.night-card { --gap: 0.75rem; padding-block: 1rem }
.night-card > header { justify-content: start; margin: 0 }
.night-card h2 { flex: 0 1 13rem; margin: 0; font-size: 1rem }

@media (width >= 48rem) {
  .night-card :global(.figures) { margin-inline-start: auto }
}
