@import "stet/look";

/* The page's other colors are worked out from this one. A view's own rules are beside its file. */
@palette { color: #4f46e5 }

/* The colors of a timeline. */
:root {
  --night: light-dark(#25225c, #312e81);
  --night-sky: linear-gradient(110deg, #16143c, #34308a);
  --day: light-dark(#f6f1e4, #2a2830);
  --work: #fb923c;
  --quiet: #a5b4fc;
  --rest: #5eead4;
  --on-rest: #063f3a;
  --shift: light-dark(#eef2ff, #26244f);
  --hatch: light-dark(#c9cbe6, #45437a);
  --now: #e11d48;
}

/* The colors of a shift that needs cover. */
:root {
  --gap-fill: light-dark(#fff1f2, #35181e);
  --gap-edge: light-dark(#fda4af, #9f3a4d);
  --gap-text: light-dark(#be123c, #fda4af);
}

.sign-in { width: 100%; max-width: 24rem; margin-inline: auto }
.signed-out { visibility: hidden }
.sign-in-again { width: 26rem; border: 0; background: none; box-shadow: none }
.sign-in-again[open] { display: grid; gap: 1rem }
.sign-in-again > .row { order: -1 }
.sign-in-again::backdrop { background: var(--background) }

.short-form { max-width: 28rem }
.field-row { display: grid; grid-template-columns: 1fr 1fr; gap: 1rem; align-items: start }
.steps { display: grid; gap: 1rem; padding-inline-start: 1.25rem; color: var(--muted-foreground) }
.steps strong { display: block; color: var(--foreground) }

.hint { margin-block-start: -0.5rem; font-size: 0.8125rem }

.stepper { --gap: 0.25rem; flex-wrap: nowrap }

.shift-list {
  display: grid;
  grid-template-columns: repeat(auto-fill, minmax(min(100%, 14rem), 1fr));
  gap: 0.5rem;
  width: 100%;
  margin: 0;
  padding: 0;
  list-style: none;
}

.shift-list:empty { display: none }
