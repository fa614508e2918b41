.lobby { display: grid; grid-template-rows: auto 1fr; min-height: 100dvh }

.lobby > aside {
  display: grid;
  gap: 0.75rem;
  align-content: center;
  padding: clamp(1.5rem, 6vw, 5rem);
  background: var(--night-sky);
  color: #c7d2fe;
  font-size: 1.125rem;
}

.lobby > aside > :global(svg) { width: 3rem; height: 3rem; color: var(--rest) }
.lobby > aside > p { max-width: 28rem; margin: 0 }
.lobby .name { color: #fff; font-size: 1.875rem; font-weight: 700; letter-spacing: -0.02em }
.lobby > main { width: min(100%, 27rem); margin: auto; padding: 1.5rem }

@media (width >= 48rem) {
  .lobby { grid-template: 1fr / 1fr 1fr }
}
