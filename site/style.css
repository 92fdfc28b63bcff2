@import "stet/look";

/* The build works out the page's colors from this one. `stet doc PAGE-PARTS.look` has the other settings, and the classes. */
@palette { color: #1f5a8a; gray: warm }

:root { --font-heading: "Iowan Old Style", Charter, Georgia, "Liberation Serif", serif }

/* Small pieces that several screens share. */
.with-icon { display: flex; align-items: center; gap: 0.75rem }
.with-icon > div { min-width: 0; overflow-wrap: anywhere }
.with-icon small { display: block; color: var(--muted-foreground); font-weight: 400 }
.tile { display: grid; place-items: center; flex: none; width: 2.25rem; height: 2.25rem; border-radius: var(--radius); background: var(--selected); color: var(--primary-text) }
.spread { display: flex; flex-wrap: wrap; align-items: center; justify-content: space-between; gap: 0.5rem 1rem }
.figure { font-size: 1.5rem; font-weight: 600; font-variant-numeric: tabular-nums }
.input.amount { display: inline-flex; width: 9rem }
.input.amount input { text-align: end }
td .field-error { display: block; white-space: normal }
main.medium { max-width: 52rem }
main.medium > form, .working, .alert { max-width: none }
td > .with-icon { padding-block: 0.25rem }
.field-row { display: grid; grid-template-columns: repeat(auto-fit, minmax(9rem, 1fr)); gap: 1rem }

/* Signing in. */
.welcome { display: grid; grid-template-columns: repeat(auto-fit, minmax(min(24rem, 100%), 1fr)); align-items: center; min-height: 100dvh; padding: 0 }
.welcome .sign-in { margin-block: 2rem; width: calc(100% - 2rem) }
.pitch { align-self: stretch; display: grid; align-content: center; gap: 1.5rem; padding: clamp(1.5rem, 6vw, 5rem); background: #15395a; color: #f4f1ea }
.pitch > * { margin: 0 }
.pitch .brand { display: flex; align-items: center; gap: 0.5rem; color: inherit; font-size: 1.25rem; font-weight: 600; text-decoration: none }
.pitch .brand svg { color: inherit }
.pitch h1 { color: inherit; font-size: clamp(2rem, 4vw, 3.25rem); line-height: 1.1 }
.pitch ol { display: grid; gap: 0.75rem; font-size: 1.0625rem }
.sign-in { width: 100%; max-width: 24rem; margin-inline: auto }
.signed-out { visibility: hidden }
.sign-in-again { width: 26rem; border: 0; background: none; box-shadow: none }
.sign-in-again[open] { display: grid; gap: 1rem }
.sign-in-again > .row { order: -1 }
.sign-in-again::backdrop { background: var(--background) }
fieldset[name=code] { display: contents }

/* Reporting a loss. */
.same-loss small { white-space: normal; overflow-wrap: anywhere }

/* A claim. */
.claim-card { color: inherit; text-decoration: none }
.claim-card :is(h2, p), .signature p { margin: 0 }
.claim-card:hover { border-color: var(--ring) }
main.claim h1 { overflow-wrap: anywhere }
.claim-body { display: grid; grid-template-columns: minmax(0, 1fr); align-items: start; gap: 2rem }
.claim-body > * { --gap: 1.25rem }
.claim-body aside h2 { font-size: 1.125rem }
.payments strong { margin-inline-start: auto }
.neighbor { --gap: 0.5rem; padding-top: 0.75rem; border-top: 1px solid var(--border); overflow-wrap: anywhere }
.neighbor .reason { margin-block: 0.375rem }
.meter small { color: var(--muted-foreground) }
@media (min-width: 68rem) { .claim-body { grid-template-columns: minmax(0, 1fr) 22rem } }
dialog.roomy { width: 36rem }
.row-buttons { display: flex; justify-content: end; gap: 0.25rem }
.working { padding: 0.75rem 1rem; border-radius: var(--radius); background: var(--muted); color: var(--muted-foreground) }
.working strong { color: var(--foreground) }
.working h3 { font: inherit; font-weight: 600; color: var(--foreground) }
.prose { white-space: pre-wrap; overflow-wrap: anywhere }
.claim-body [role=tabpanel].stack { padding-top: 0; --gap: 1rem }
.photo { height: 18rem; overflow: hidden; border-radius: var(--radius); background: var(--muted) }
.thumbnail img { display: block; width: 3rem; height: 3rem; object-fit: cover; border-radius: var(--radius) }
.thumbnail[aria-pressed=true] img { outline: 2px solid var(--ring); outline-offset: 1px }
.drop-zone.empty { padding: 1.25rem }
.steps { display: grid; gap: 0.625rem; margin: 0; padding-inline-start: 1.25rem; list-style: decimal }
.composer { max-width: none }
.timeline { display: grid; gap: 1rem; margin: 0.5rem 0 0; padding: 0; max-width: none }
.timeline li { align-items: start; margin: 0 }
.timeline p { margin: 0 }
.timeline .message { padding: 0.625rem 0.875rem; border: 1px solid var(--border); border-radius: var(--radius); background: var(--card) }
.row:empty { display: none }
.item-title { font-weight: 600; text-align: start }
.item-title:hover { color: var(--primary-text); text-decoration: underline }
.reason { margin-top: 0.25rem; padding-inline-start: 0.5rem; border-inline-start: 2px solid var(--input); font-style: italic; overflow-wrap: anywhere }
.sheet-title { display: flex; align-items: center; gap: 0.75rem; overflow-wrap: anywhere }
.sheet-title h2 { margin: 0 }
.sheet-title > button { margin-inline-start: auto }

/* A bar and its sum share their colors. */
.bar { display: flex; gap: 2px; height: 0.5rem; overflow: hidden; border-radius: 0.25rem; background: var(--secondary); print-color-adjust: exact }
.bar.tall { height: 1.25rem }
.payment { background: var(--chart-1) }
.pending { background: repeating-linear-gradient(135deg, var(--chart-1) 0 2px, var(--selected) 2px 5px) }
.deductible { background: light-dark(#7b5ea7, #b39ddb) }
.over-limits { background: var(--warning-mark) }
.wear { background: light-dark(#c4bdb2, #6b655c) }
.sum { display: grid; gap: 0.5rem; margin: 0; font-variant-numeric: tabular-nums }
.sum > div { display: flex; align-items: baseline; justify-content: space-between; gap: 1rem }
.sum dd { margin: 0 }
.sum i { display: inline-block; width: 0.625rem; height: 0.625rem; margin-inline-end: 0.5rem; border-radius: 2px; print-color-adjust: exact }
.sum .total { padding-top: 0.5rem; border-top: 1px solid var(--border); font-weight: 600 }
.sum .total dt { color: var(--foreground) }
.sum .total dd { font-size: 1.5rem }

/* A settlement's statement. */
main.statement { max-width: 52rem; overflow-wrap: anywhere }
.back { display: inline-flex; align-items: center; gap: 0.375rem; text-decoration: none }
.step h2 { display: flex; align-items: center; gap: 0.625rem }
.step h2 span { display: grid; place-items: center; width: 1.75rem; height: 1.75rem; border-radius: 50%; background: var(--selected); color: var(--primary-text); font: 600 0.875rem var(--font-sans) }
.captioned small { display: block; color: var(--muted-foreground); font-weight: 400 }
.party { padding-block: 0.25rem; overflow-wrap: anywhere }
.captioned small.warning { color: var(--warning) }
.signature { gap: 0.25rem; break-inside: avoid }
.signer { font: italic 1.75rem var(--font-heading); color: var(--primary-text) }
.meter { display: grid; gap: 0.375rem; font-variant-numeric: tabular-nums }
.signing > button { align-self: start; justify-self: start }
@media print { .signing { display: none } }
