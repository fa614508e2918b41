@import "stet/look";

/* The build works out the page's colors from this one. `stet doc PAGE-PARTS.look` has the other settings, and the classes. */
@palette { color: #4f46e5 }

/* The colors of a timeline. */
:root {
  --night: light-dark(#25225c, #312e81);
  --night-sky: linear-gradient(110deg, #16143c, #34308a);
  --day: light-dark(#f6f1e4, #2a2830);
  --work: #fb923c;
  --quiet: #a5b4fc;
  --rest: #5eead4;
  --on-rest: #063f3a;
  --shift: light-dark(#eef2ff, #26244f);
  --hatch: light-dark(#c9cbe6, #45437a);
  --now: #e11d48;
}

/* The colors of a shift that needs cover. */
:root {
  --gap-fill: light-dark(#fff1f2, #35181e);
  --gap-edge: light-dark(#fda4af, #9f3a4d);
  --gap-text: light-dark(#be123c, #fda4af);
}

.sign-in { width: 100%; max-width: 24rem; margin-inline: auto }
.signed-out { visibility: hidden }
.sign-in-again { width: 26rem; border: 0; background: none; box-shadow: none }
.sign-in-again[open] { display: grid; gap: 1rem }
.sign-in-again > .row { order: -1 }
.sign-in-again::backdrop { background: var(--background) }

.named { display: inline-grid }
.short-form { max-width: 28rem }
.field-row { display: grid; grid-template-columns: 1fr 1fr; gap: 1rem; align-items: start }
.steps { display: grid; gap: 1rem; padding-inline-start: 1.25rem; color: var(--muted-foreground) }
.steps strong { display: block; color: var(--foreground) }

.figures { display: flex; flex-wrap: wrap; gap: 0 1rem; margin: 0; color: var(--muted-foreground); font-size: 0.8125rem }
.figures b { color: var(--foreground); font-weight: 600 }

.night-card { --gap: 0.75rem; padding-block: 1rem }
.night-card > header { justify-content: start; margin: 0 }
.night-card h2 { flex: 0 1 13rem; margin: 0; font-size: 1rem }

@media (width >= 48rem) {
  .night-card .figures { margin-inline-start: auto }
}
.hint { margin-block-start: -0.5rem; font-size: 0.8125rem }

.stepper { --gap: 0.25rem; flex-wrap: nowrap }

/* The rota has a column for each day, and on a narrow screen a row. */
.week { display: grid; gap: 1rem 0.5rem }
.week > section { display: grid; gap: 0.5rem; align-content: start; justify-items: start }
.week h2 { width: 100%; padding-block-end: 0.375rem; border-block-end: 2px solid var(--border); color: var(--muted-foreground); font-size: 0.875rem }
.week .today h2 { border-color: var(--primary); color: var(--primary-text) }

@media (width >= 64rem) {
  .week { grid-template-columns: repeat(7, minmax(0, 1fr)) }
}

.shift-list { display: grid; grid-template-columns: repeat(auto-fill, minmax(min(100%, 14rem), 1fr)); gap: 0.5rem; width: 100%; margin: 0; padding: 0; list-style: none }
.shift-list:empty { display: none }
.shift { position: relative; padding: 0.5rem 0.625rem; border: 1px solid var(--border); border-radius: var(--radius); background: var(--card); font-size: 0.875rem; overflow-wrap: anywhere }
.shift > b { display: block; padding-inline-end: 1.25rem }
.shift > p { margin: 0.375rem 0 0 }
.shift > small, .shift > p > small { display: block; color: var(--muted-foreground); font-size: 0.75rem }
.shift > .more { position: absolute; inset-block-start: 0.125rem; inset-inline-end: 0.125rem }
.shift.over { background: none; color: var(--muted-foreground) }
.shift.needs-cover { border-color: var(--gap-edge); background: var(--gap-fill) }
.shift .gap b { color: var(--gap-text) }
.shift > .assign { width: 100%; min-height: 1.875rem; padding-block: 0; margin-block-start: 0.5rem }

.group { display: grid; gap: 0.625rem; margin-block: 1.75rem }
.group > * { margin: 0 }

.uncovered-list { display: grid; gap: 0.5rem; padding: 0; list-style: none }
.uncovered-row { display: flex; flex-wrap: wrap; align-items: center; gap: 0.5rem 0.875rem; padding: 0.75rem 1rem; border: 1px solid var(--gap-edge); border-radius: var(--radius); background: var(--gap-fill); overflow-wrap: anywhere }
.uncovered-row > svg { width: 1.25rem; height: 1.25rem; color: var(--gap-text) }
.uncovered-row > div { flex: 0 1 16rem }
.uncovered-row > div > small { display: block; color: var(--muted-foreground) }
.uncovered-row > p { flex: 1 1 14rem; margin: 0; color: var(--gap-text); font-weight: 500 }

@media (width < 48rem) {
  .uncovered-row > .assign { flex: 1 1 70% }
}

.lobby { display: grid; grid-template-rows: auto 1fr; min-height: 100dvh }
.lobby > aside { display: grid; gap: 0.75rem; align-content: center; padding: clamp(1.5rem, 6vw, 5rem); background: var(--night-sky); color: #c7d2fe; font-size: 1.125rem }
.lobby > aside > svg { width: 3rem; height: 3rem; color: var(--rest) }
.lobby > aside > p { max-width: 28rem; margin: 0 }
.lobby .name { color: #fff; font-size: 1.875rem; font-weight: 700; letter-spacing: -0.02em }
.lobby > main { width: min(100%, 27rem); margin: auto; padding: 1.5rem }

@media (width >= 48rem) {
  .lobby { grid-template: 1fr / 1fr 1fr }
}
