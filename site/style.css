@import "stet/look";

/* The build works out the page's colors from this one. `stet doc PAGE-PARTS.look` has the other settings, and the classes. */
@palette { color: #4f46e5 }

/* The colors of a timeline. */
:root {
  --night: light-dark(#25225c, #1d1b4b);
  --day: light-dark(#f6f1e4, #2a2830);
  --work: #fb923c;
  --quiet: #a5b4fc;
  --rest: #5eead4;
  --on-rest: #063f3a;
  --now: #e11d48;
}

.sign-in { width: 100%; max-width: 24rem; margin-inline: auto }
.signed-out { visibility: hidden }
.sign-in-again { width: 26rem; border: 0; background: none; box-shadow: none }
.sign-in-again[open] { display: grid; gap: 1rem }
.sign-in-again > .row { order: -1 }
.sign-in-again::backdrop { background: var(--background) }

.short-form { max-width: 28rem }
.field-row { display: grid; grid-template-columns: 1fr 1fr; gap: 1rem; align-items: start }
.steps { display: grid; gap: 1rem; padding-inline-start: 1.25rem; color: var(--muted-foreground) }
.steps strong { display: block; color: var(--foreground) }

.figures { display: flex; flex-wrap: wrap; gap: 0 1rem; margin: 0; color: var(--muted-foreground); font-size: 0.8125rem }
.figures b { color: var(--foreground); font-weight: 600 }

.night-card { --gap: 0.75rem; padding-block: 1rem }
.night-card h2 { font-size: 1rem }
.night-card .figures { margin-inline-start: auto }
.hint { margin-block-start: -0.5rem; font-size: 0.8125rem }
