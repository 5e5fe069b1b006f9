@import "stet/look";

/* The build works out the page's colors from this one. `stet doc PAGE-PARTS.look` has the other settings, and the classes. */
@palette { color: #1d4e89; gray: warm }

:root {
  --radius: 0.6rem;
  --font-size: 0.9375rem;
  --font-heading: "Iowan Old Style", Charter, Georgia, ui-serif, serif;
  --sun: #f0a714;
  --sun-wash: light-dark(#fff7e0, #382c10);
  --panel: light-dark(#1b3a61, #27507f);
  --wire: light-dark(#cfcac1, #55524c);
}

h2 { font-family: var(--font-heading); font-size: 1.35rem }

/* These screens space things with gaps, so they don't want the margins and rules of running text. */
:is(h2, h3), [role=tabpanel] :is(p, .button) { margin-block: 0 }
[role=tabpanel] hgroup p { margin-top: 0.25rem }
[role=tabpanel] section { padding-top: 0; border-top: 0 }
.stack > a.button { align-self: start; justify-self: start }

.brand { display: flex; align-items: center; gap: 0.5rem; color: inherit; font: 700 1.15rem var(--font-heading); text-decoration: none }
.brand svg { color: var(--sun); fill: var(--sun) }
.own-account { display: flex; align-items: center; gap: 0.5rem; color: inherit; text-decoration: none }
.doorway { max-width: 30rem; margin-inline: auto }
.short-form { max-width: 30rem }
.note { white-space: pre-wrap }

.sign-in { width: 100%; max-width: 24rem; margin-inline: auto }
.signed-out { visibility: hidden }
.sign-in-again { width: 26rem; border: 0; background: none; box-shadow: none }
.sign-in-again[open] { display: grid; gap: 1rem }
.sign-in-again > .row { order: -1 }
.sign-in-again::backdrop { background: var(--background) }
fieldset[name=code] { display: contents }

/* A main column, with a narrow one beside it that goes underneath on a phone. */
.with-aside { display: grid; grid-template-columns: minmax(0, 1fr); gap: 2rem; align-items: start }

@media (min-width: 56rem) { .with-aside { grid-template-columns: minmax(0, 1fr) 20rem } }

/* On a phone each row is a card, in which an address needs a line to itself. */
.email-cell { flex: 1 0 100%; order: 1 }

@media print {
  /* A sheet has margins of its own, and needs its room for the job and who voted. */
  .shell > header { display: none }
  .shell > main { padding-block: 0 }

  /* What doesn't fit across it is lost. */
  hgroup { overflow-wrap: anywhere }
  dialog[open] { max-width: 100% }
}
