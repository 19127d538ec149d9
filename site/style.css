@import "stet/look";

@palette { color: #1b55c9; gray: cool }

:root {
  --radius: 10px;
  --font-size: 15px;
  --good: light-dark(#15703c, #6fd69a);
  --doubtful: light-dark(#8a5200, #f2bd62);
  --bad: light-dark(#b91c1c, #ff9791);
}

/* The frame */

.top-bar {
  display: flex;
  align-items: center;
  gap: 0.5rem 2rem;
  padding: 0.5rem 1.5rem;
  border-bottom: 1px solid var(--border);
  background: var(--card);
}

.top-bar h1 {
  display: flex;
  align-items: center;
  gap: 0.5rem;
  margin: 0;
  font-size: 1.1rem;
  white-space: nowrap;
}

.top-bar h1 svg { color: var(--primary-text) }
.top-bar [role=tablist] { margin: 0 }
.tools { display: flex; gap: 0.15rem }
.tools.files { margin-inline: auto -1.25rem }
main { max-width: 88rem; margin: 0 auto; padding: 1.25rem 1.5rem 3rem }

@media (width < 62rem) {
  .top-bar { flex-wrap: wrap; gap: 0 0.5rem; padding: 0.35rem 0.75rem 0 }
  .top-bar h1 { flex: 1 1 calc(100% - 9rem); font-size: 1rem }
  .top-bar [role=tablist] { order: 1; border: none }
  .tools.files { order: 2; margin-inline: auto 0 }
  .tools.files button { padding-inline: 0.55rem }
  main { padding: 0.75rem 0.75rem 2rem }
}

@media (width < 36rem) {
  .card { padding: 0.75rem }
}

/* A dyed element has a --depth from 0, for the weakest tube, to 1 for the stock. */

.dyed {
  --dye: oklch(calc(0.94 - 0.52 * var(--depth)) calc(0.04 + 0.15 * var(--depth)) calc(215 + 50 * var(--depth)));
  --on-dye: #0b1b3a;
}

.dyed.deep { --on-dye: white }

.swatch {
  display: inline-grid;
  flex: none;
  place-items: center;
  min-width: 1.5rem;
  height: 1.7rem;
  border-radius: 3px 3px 0.75rem 0.75rem;
  background: var(--dye);
  box-shadow: inset 0 0 0 1px #0b1b3a26;
  color: var(--on-dye);
  font-size: 0.75rem;
  font-weight: 700;
  print-color-adjust: exact;
}

/* The planner */

.planner {
  display: grid;
  grid-template-columns: minmax(0, 1fr) 24rem;
  align-items: start;
  gap: 1.25rem;
}

.field-grid { display: grid; grid-template-columns: repeat(2, minmax(0, 1fr)); gap: 0.6rem 0.75rem }
.field-grid label { font-size: 0.87rem }
.field-grid :is(input, select) { width: 100%; min-width: 0; text-overflow: ellipsis }

@media (width < 62rem) {
  .planner { grid-template-columns: minmax(0, 1fr) }
}

.form-problem { margin: 0; color: var(--bad); font-size: 0.9rem; font-weight: 500 }
.form-dialog { width: min(32rem, 100vw - 2rem) }
.form-dialog textarea { min-height: 9rem; max-height: 50vh }

.card-head {
  display: flex;
  flex-wrap: wrap;
  align-items: center;
  gap: 0.25rem;
  margin-bottom: 0.6rem;
}

.card-head :is(h2, h3) { margin: 0 auto 0 0; font-size: 1.05rem }
.card-head hgroup { flex: 1 1 18rem }
.card-head p { margin: 0; font-size: 0.87rem }

/* The bench list and the equipment */

.page-head { display: flex; flex-wrap: wrap; align-items: center; gap: 0.5rem }
.page-head hgroup { flex: 1 1 20rem; overflow-wrap: anywhere }
.page-head h2 { margin: 0; font-size: 1.45rem }
.page-head p { margin: 0.15rem 0 0 }

@media print {
  :root { --font-size: 12px }
  .top-bar, .page-head button, .toasts { display: none }
  main { padding: 0 }
}
