@import "stet/look";

/* The green of a highway sign. The build works out the page's other colors from it. */
@palette { color: #14663f; gray: warm }

:root { --font-size: 15px }

.short-form { max-width: 30rem }
.second-line { display: block }
.field { display: grid; gap: .25rem; align-content: start }
.field-pair { display: grid; grid-template-columns: repeat(auto-fit, minmax(11rem, 1fr)); gap: 1rem }

.sign-in { width: 100%; max-width: 24rem; margin-inline: auto }
.signed-out { visibility: hidden }
.sign-in-again { width: 26rem; border: 0; background: none; box-shadow: none }
.sign-in-again[open] { display: grid; gap: 1rem }
.sign-in-again > .row { order: -1 }
.sign-in-again::backdrop { background: var(--background) }
fieldset[name=code] { display: contents }

/* The clerk's list of lots */
.lot-row { display: flex; flex: 1; align-items: center; gap: .75rem; min-width: 0 }
.lot-row > div { flex: 1; min-width: 0; overflow-wrap: anywhere }
.lot-row small { display: block; color: var(--muted-foreground) }
.lot-row .number { white-space: nowrap }
@media (width < 40rem) {
  .lot-row { flex-wrap: wrap; gap: 0 .5rem; padding-block: .375rem }
  .lot-row > div { flex-basis: calc(100% - 3rem) }
  .lot-row .number { flex: 1; padding-inline-start: 2.25rem }
}

.lot-number { display: inline-grid; flex: none; place-items: center; min-width: 1.75rem; height: 1.75rem; border-radius: .375rem; background: var(--muted); font-size: .8125rem; font-weight: 600 }
.lot-notice { --gap: 0 .5rem; margin-top: .25rem }
.notice-bar { max-width: none }

/* A petition's overview */
.overview { --gap: 1.5rem }
.overview > * { --gap: .75rem }
.stretch-card h2 { font-size: 1.375rem }
.stretch-card .stats { grid-template-columns: repeat(auto-fit, minmax(min(100%, 14rem), 1fr)); margin-top: .5rem }
.lots-table > .row { justify-content: space-between }
.description { max-width: 70ch; white-space: pre-line; overflow-wrap: anywhere }

/* An owner's own lots */
.my-lots { display: grid; gap: .75rem }
.my-lot { display: flex; flex-wrap: wrap; align-items: center; gap: 1rem 3rem; border-inline-start: 4px solid var(--primary) }
.my-lot > .stack { --gap: .5rem; flex: 99 1 22rem; min-width: 0; overflow-wrap: anywhere }
.estimate { display: grid; flex: 1 0 13rem; max-width: 20rem }
.estimate strong { font-size: 2rem; line-height: 1.2; font-variant-numeric: tabular-nums }
.estimate .row { margin-top: .75rem }
.estimate button { flex: 1 }

/* The certificate */
.certificate { --gap: 1.25rem; padding: clamp(1rem, 5vw, 3rem); border-top: 6px solid var(--primary) }
.certificate hgroup { text-align: center }
.certificate hgroup p { max-width: none; color: var(--primary-text); font-weight: 600; letter-spacing: .08em; text-transform: uppercase }
.certificate h1 { font: 700 2.25rem/1.2 Georgia, serif }
.finding { align-self: center; margin-inline: auto; font: 1.125rem/1.6 Georgia, serif; text-align: center }
.roll-total { max-width: none; font-size: 1.125rem }
.seal { display: flex; align-items: center; gap: .75rem; font: italic 1.125rem Georgia, serif }
.seal svg { flex: none; color: var(--primary-text) }

/* Letters. These are plain blocks, since not every browser breaks pages in a grid. */
.letter { display: block; max-width: 46rem; margin: 0 auto 1rem; padding: clamp(1rem, 5vw, 3rem); overflow-wrap: anywhere }
.letter > * { max-width: none; margin-block: 0 .75rem }
.letter address { margin-block: 2rem; font-size: 1.125rem; font-style: normal }
.letter dl { display: grid; grid-template-columns: max-content 1fr; align-items: baseline; gap: .25rem 1.5rem }
.letter dl > * { margin: 0 }
.letter .code { padding: .5rem; border: 2px solid; font: 700 clamp(1rem, 5vw, 1.625rem) monospace; letter-spacing: .08em; text-align: center }

/* A parcel number or a name may be one long word. */
.certificate :is(h1, .finding, .seal), .stretch-card hgroup, .amendments, .made-drafts, .outdated, td.wrap { overflow-wrap: anywhere }

@media print {
  .screen-only, .shell > header { display: none }
  .certificate { padding: 0; border: 0 }
  .shell:has(.letters), main:has(.letters) { display: block; min-height: 0; padding-block: 0 }
  .letter { margin-bottom: 0; padding: 0; border: 0; box-shadow: none; break-inside: auto }
  .letter + .letter { break-before: page }
}

/* The list of petitions */
.road-card { --gap: .5rem }
.road-card h2 { font-size: 1.25rem }
.road-card h2, .petition-header h1 { overflow-wrap: anywhere }
