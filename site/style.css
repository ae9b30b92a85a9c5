@import "stet/look";

@palette { color: #14598f; gray: cool }

:root {
  --font-size: 15px;
  --font-heading: "Iowan Old Style", Charter, Georgia, serif;
}

/* ## Layout */

/* What people have typed keeps its line breaks, and can't widen the page. */
.typed { white-space: pre-line }
.typed, .sails, hgroup, h1, .remark, .closing, .logs { overflow-wrap: anywhere }
.closing { flex-shrink: 1; height: auto; padding-block: 0.35rem; white-space: normal }

/* A tablet's top bar has room for the words, but not their icons. */
@media (48rem < width < 58rem) {
  .shell > header nav svg { display: none }
}

@media print {
  .screen-only { display: none }
}

.alert { max-width: none }
main > .stats { margin-bottom: 1rem }
.account-link { text-decoration: none }
.account-forms { align-items: start }

.with-aside { display: grid; gap: 1.5rem 2.5rem; align-items: start }
.with-aside > * { min-width: 0 }
@media (min-width: 56rem) {
  .with-aside { grid-template-columns: 1fr 22rem }

  /* This aside comes first on a phone, where it has to be within reach. */
  .aside-first > :first-child { order: 1 }
}

.refusal { display: grid; gap: 1.25rem; justify-items: center; max-width: 32rem; margin: 18vh auto 0; padding: 1rem; text-align: center }
.refusal > svg { width: 3rem; height: 3rem; color: var(--primary-text) }

/* ## Sails' colors */

.series-1 { --series: light-dark(#1668b0, #62aef2) }
.series-2 { --series: light-dark(#cf5a16, #f5985c) }
.series-3 { --series: light-dark(#0d8573, #45c7b2) }
.series-4 { --series: light-dark(#a93c98, #e286d4) }
.series-5 { --series: light-dark(#94760a, #e0c14a) }
.series-6 { --series: light-dark(#6350c9, #a99cf7) }
.series-7 { --series: light-dark(#c22f4c, #f5839a) }
.series-8 { --series: light-dark(#55687a, #a3b5c6) }
.series-9 { --series: light-dark(#4f9a0b, #8fdc4a) }
.series-10 { --series: light-dark(#6b3a1a, #b8865f) }
.series-11 { --series: light-dark(#0a9fcf, #8ee9ff) }
.series-12 { --series: light-dark(#14181c, #f2f5f7) }

.sails::before { content: ""; display: inline-block; width: 0.65em; height: 0.65em; margin-inline-end: 0.45em; border-radius: 50%; background: var(--series); print-color-adjust: exact }

/* ## The diagram */

.bands { display: grid; grid-template-columns: repeat(3, 1fr); gap: 0.5rem; border: 0; box-shadow: none; overflow: visible }
.bands [role=tab] { display: grid; gap: 0; justify-items: center; height: auto; margin: 0; padding: 0.5rem 0.25rem; border: 1px solid var(--border); border-radius: var(--radius); background: var(--card); box-shadow: none; color: var(--foreground) }
.bands [aria-selected=true] { border-color: var(--ring); background: var(--selected); box-shadow: inset 0 0 0 1px var(--ring) }
.bands small { color: var(--muted-foreground); font-weight: 400 }

.diagram { display: grid; gap: 1.5rem 3rem; align-items: start }
.diagram > * { min-width: 0 }
.more-advice { display: grid; gap: 1.25rem }

.best-upwind { display: grid; gap: 0.35rem; padding: 1.25rem 1.5rem; border-radius: calc(var(--radius) * 1.5); background: linear-gradient(135deg, #0d3557, #14598f); color: #fff; print-color-adjust: exact }
.best-upwind :is(small, dt, p, a) { color: #cfe4f5 }
.best-upwind h2 { margin: 0; font: 700 1.85rem / 1.2 var(--font-heading); overflow-wrap: anywhere }
.best-upwind dl { display: flex; flex-wrap: wrap; gap: 0.75rem 2rem; margin-top: 0.6rem }
.best-upwind dl > div { display: block }
.best-upwind dt { font-size: 0.85rem }
.best-upwind dd { font-size: 1.5rem; font-weight: 600 }

@media (min-width: 48rem) {
  .bands { grid-template-columns: repeat(6, 1fr) }
  .diagram { grid-template: auto 1fr / 5fr 6fr }
  .diagram > .chart { grid-area: 1 / 1 / 3 }
}

/* ## An outing */

.comparison { display: grid; gap: 1.5rem 2rem; align-items: start }
.comparison > * { min-width: 0 }
.comparison .stats { display: grid; grid-template-columns: 1fr 1fr }
@media (min-width: 72rem) {
  .comparison { grid-template-columns: 13rem 1fr }
  .comparison .stats { grid-template-columns: 1fr }
}

/* ## Readings */

.instruments { display: grid; grid-template-columns: repeat(3, minmax(0, 1fr)); gap: 0.625rem }
.log-button { width: 100%; min-height: 2.75rem }

/* A field's message gets a whole line below the three fields. */
.instruments > div { display: contents }
.instruments .field-error { grid-column: 1 / -1; order: 1; margin: 0 }
.instruments input { width: 100%; height: 3rem; font-size: 1.375rem; font-weight: 600; text-align: center; font-variant-numeric: tabular-nums }

/* Port is red and starboard is green, as a boat's lights are. */
.side-port { --side: var(--destructive); --side-soft: var(--destructive-soft) }
.side-starboard { --side: var(--success); --side-soft: var(--success-soft) }
abbr[class^="side-"] { color: var(--side); font-size: 0.8em; font-weight: 700; text-decoration: none }
.sides { display: grid; grid-template-columns: 1fr 1fr; gap: 0.625rem }
.sides label { align-items: center; margin: 0; padding: 0.7rem 0.75rem; border: 1px solid var(--border); border-radius: var(--radius); cursor: pointer }
.sides label:has(:checked) { border-color: var(--side); background: var(--side-soft) }
.sides .field-error { grid-column: 1 / -1; order: 1 }

/* ## The instruments' logs */

.log-review { max-width: none }
.log-review > * { min-width: 0 }
.steps { display: grid; gap: 0.5rem; max-width: 32rem }
.step { display: grid; grid-template-columns: auto minmax(0, 1fr) auto; gap: 0.5rem; align-items: center }
.step .field-error { grid-column: 1 / -1; order: 1; margin: 0 }
.stretch { display: grid; grid-template-columns: repeat(auto-fit, minmax(8.5rem, 1fr)); gap: 0.625rem }

/* ## Questions */

nav a:has(.waiting) { position: relative }
.waiting { position: absolute; top: -0.2rem; right: -0.2rem; min-width: 1.1rem; border-radius: 1rem; background: var(--destructive-fill); color: var(--destructive-foreground); font-size: 0.7rem; font-weight: 700; line-height: 1.1rem; text-align: center }

.questions { display: grid; grid-template-columns: repeat(auto-fill, minmax(min(100%, 26rem), 1fr)); gap: 1rem; align-items: start }
.subject { display: grid; gap: 0.25rem; justify-items: start; padding-bottom: 0.75rem; border-bottom: 1px solid var(--border) }
.subject a { font-weight: 600 }
.remark { display: grid; grid-template-columns: auto 1fr; gap: 0.75rem }

/* ## Signing in */

.sign-in { width: 100%; max-width: 24rem; margin-inline: auto }
.signed-out { visibility: hidden }
.sign-in-again { width: 26rem; border: 0; background: none; box-shadow: none }
.sign-in-again[open] { display: grid; gap: 1rem }
.sign-in-again > .row { order: -1 }
.sign-in-again::backdrop { background: var(--background) }
fieldset[name=code] { display: contents }
