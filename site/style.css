@import "stet/look";

@palette { color: #14598f; gray: cool }

:root {
  --font-size: 15px;
  --font-heading: "Iowan Old Style", Charter, Georgia, serif;
}

/* ## Layout */

.account-link { text-decoration: none }
.account-forms { align-items: start }

.with-aside { display: grid; gap: 1.5rem 2.5rem; align-items: start }
.with-aside > * { min-width: 0 }
@media (min-width: 56rem) {
  .with-aside { grid-template-columns: 1fr 22rem }
}

.refusal { display: grid; gap: 1.25rem; justify-items: center; max-width: 32rem; margin: 18vh auto 0; padding: 1rem; text-align: center }
.refusal > svg { width: 3rem; height: 3rem; color: var(--primary-text) }

/* ## Signing in */

.sign-in { width: 100%; max-width: 24rem; margin-inline: auto }
.signed-out { visibility: hidden }
.sign-in-again { width: 26rem; border: 0; background: none; box-shadow: none }
.sign-in-again[open] { display: grid; gap: 1rem }
.sign-in-again > .row { order: -1 }
.sign-in-again::backdrop { background: var(--background) }
fieldset[name=code] { display: contents }
