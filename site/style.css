@import "stet/look";

/* The build works out the page's colors from this one. */
@palette { color: #4f46b8 }

/* Signing in */
.introduction { display: grid; gap: .5rem; max-width: 24rem; margin: 6vh auto 1rem; text-align: center }
.wordmark { display: flex; align-items: center; justify-content: center; gap: .6rem; font-size: 1.8rem; font-weight: 700 }
.wordmark svg { width: 2.5rem; height: 2.5rem; padding: .45rem; border-radius: .6rem; background: var(--primary); color: var(--primary-foreground) }
.sign-in { width: 100%; max-width: 24rem; margin-inline: auto }
.signed-out { visibility: hidden }
.sign-in-again { width: 26rem; border: 0; background: none; box-shadow: none }
.sign-in-again[open] { display: grid; gap: 1rem }
.sign-in-again > .row { order: -1 }
.sign-in-again::backdrop { background: var(--background) }
fieldset[name=code] { display: contents }

/* Employers. src/colors.stet gives out these numbers. */
.color-0 { --employer: light-dark(#64748b, #94a3b8) }
.color-1 { --employer: light-dark(#2563eb, #60a5fa) }
.color-2 { --employer: light-dark(#d97706, #fbbf24) }
.color-3 { --employer: light-dark(#0d9488, #2dd4bf) }
.color-4 { --employer: light-dark(#db2777, #f472b6) }
.color-5 { --employer: light-dark(#9333ea, #c084fc) }
.color-6 { --employer: light-dark(#65a30d, #a3e635) }
.color-7 { --employer: light-dark(#92400e, #d6a77a) }

.employer { display: inline-flex; align-items: baseline }
.employer::before {
  content: "";
  flex: none;
  width: .65em;
  height: .65em;
  margin-inline-end: .5em;
  border-radius: 3px;
  background: var(--employer);
}

.person { display: inline-flex; align-items: center; gap: .6rem }
.person .avatar { width: 1.6rem; height: 1.6rem; font-size: .65rem }

/* Layout */
.my-name { max-width: 10rem; overflow: hidden; text-overflow: ellipsis }
@media (width < 72rem) { .my-name { display: none } }
@media (48rem <= width < 63rem) { .shell > header nav svg { display: none } }
@media (48rem <= width < 53rem) { .shell > header nav a { padding-inline: .25rem } }

.with-sidebar { display: grid; grid-template-columns: minmax(0, 1fr); gap: 2rem; align-items: start }
.with-sidebar :is(h1, h2, p, dd) { overflow-wrap: anywhere }
@media (min-width: 60rem) { .with-sidebar { grid-template-columns: minmax(0, 1fr) 22rem } }

.log { overflow-wrap: anywhere }
.account { max-width: 32rem }
.call-to-action { display: flex; flex-wrap: wrap; align-items: center; justify-content: space-between; gap: .75rem }
@media (width < 28rem) { #filters { justify-content: space-between; gap: .25rem } }
.count { padding-inline: .45em; border-radius: 1em; background: var(--secondary); font-size: .85em }

/* A proposal's card */
.proposal-card { position: relative; display: grid; gap: .75rem }
.proposal-card:hover { border-color: var(--primary) }
.proposal-card > *, .proposal-card h2 { margin: 0 }
.proposal-card .heading { display: flex; flex-wrap: wrap; align-items: baseline; justify-content: space-between; gap: .25rem 1rem }
.proposal-card h2 a { color: inherit; text-decoration: none }
.proposal-card h2 a::after { content: ""; position: absolute; inset: 0 }
.proposal-card .byline { margin-top: -.6rem }
.tally { display: flex; flex-wrap: wrap; align-items: center; gap: .5rem .9rem }
.tally .seats { flex: 1 1 10rem; max-width: 22rem }
@media (min-width: 40rem) { .tally .my-vote { margin-inline-start: auto } }

.needs { display: flex; flex-wrap: wrap; align-items: baseline; gap: .4rem; font-size: .93em }
.needs ul { display: contents }
.needs li { display: block; padding: .1rem .6rem; border: 1px dashed var(--input); border-radius: 1em }
.needs .blocking { border-color: currentColor; color: var(--destructive) }
.needs .ticking { border-color: currentColor; color: var(--primary-text) }

/* Rolls */
.seats { display: flex; gap: min(3px, .8%) }
.seat { position: relative; flex: 1; height: .85rem; border-radius: 3px; background: var(--border); print-color-adjust: exact }
.seat.filled { background: var(--employer) }
.seat.makes-majority { margin-inline-end: 7px }
.seat.makes-majority::after { content: ""; position: absolute; inset-block: -4px; inset-inline-end: -6px; width: 2px; background: var(--foreground) }

.roll { display: grid; grid-template-columns: minmax(0, 1fr); gap: 1rem }
.roll > div { display: flex; flex-wrap: wrap; gap: .35rem }
.roll dt { display: flex; justify-content: space-between; width: 100%; color: inherit; font-weight: 500 }
.roll dd { display: flex; align-items: center; gap: .3rem; margin: 0; padding: .1rem .6rem; border: 1px solid var(--border); border-radius: 1em; font-size: .93em }
.roll dd.endorsing { border-color: var(--employer); background: color-mix(in srgb, var(--employer) 13%, transparent) }

/* A proposal's own screen. On a phone, the sidebar comes between the wording and the discussion. */
.proposal-heading h1 { overflow-wrap: anywhere }
.proposal-heading h1 .muted { font-size: inherit; font-weight: 400 }
.proposal-heading .stage { margin-inline-end: .3rem }
.wording { font-size: 1.1em; line-height: 1.6 }
textarea.tall { min-height: 18rem }
@media (min-width: 60rem) {
  .proposal { grid-template-rows: auto 1fr }
  .proposal > aside { grid-area: 1 / 2 / span 2 }
}

.requirements { display: grid; gap: 1rem; padding: 0 }
.requirements li { display: grid; grid-template-columns: auto minmax(0, 1fr); gap: .7rem; margin: 0 }
.requirements svg { width: 1.35rem; height: 1.35rem; color: var(--muted-foreground) }
.requirements .is-met svg { color: var(--success) }
.requirements .is-under_way svg { color: var(--primary-text) }
.requirements .is-blocking svg { color: var(--destructive) }
.requirements h3 { margin: 0; font-size: 1em }
.requirements p { margin: .1rem 0 0; color: var(--muted-foreground) }
.requirements .seats { margin-block: .6rem .25rem }
.vote { display: grid; gap: .75rem }

/* The discussion */
.discussion { --gap: 1.5rem }
.prose { display: grid; grid-template-columns: minmax(0, 1fr); gap: .75em; overflow-wrap: anywhere }
.prose > * { margin: 0 }
.prose h3 { font-size: 1.15em }
.prose h4 { font-size: 1em }
.prose p { white-space: pre-wrap }
.concern { display: grid; gap: .5rem; padding: .9rem 1rem; border-radius: var(--radius); background: var(--destructive-soft) }
.concern button { background: var(--background) }
button.blocking { color: var(--destructive) }

.timeline { padding: 0 }
.timeline > li { position: relative; display: grid; grid-template-columns: auto minmax(0, 1fr); gap: .75rem; margin: 0; padding-bottom: .9rem }
.timeline > li:not(:last-child)::before { content: ""; position: absolute; inset-block: 1.75rem 0; inset-inline-start: calc(.875rem - 1px); width: 2px; background: var(--border) }
.timeline .line { display: flex; flex-wrap: wrap; gap: 0 .6rem; max-width: none; margin: .2rem 0 0 }
.timeline .said { margin-top: .4rem; padding: .7rem .9rem; border: 1px solid var(--border); border-radius: var(--radius) }
.timeline .said + button { margin-top: .3rem }
.timeline .earlier { margin-top: .4rem; padding-inline-start: .9rem; border-inline-start: 2px dashed var(--border) }
.timeline .quoted { margin: .1rem 0 0; overflow: hidden; text-overflow: ellipsis; white-space: nowrap }
.marker { display: grid; place-items: center; width: 1.75rem; height: 1.75rem; border-radius: 50%; background: var(--secondary); color: var(--muted-foreground) }
.marker svg { width: .95rem; height: .95rem }
.marker.is-good { background: var(--success-soft); color: var(--success) }
.marker.is-blocking { background: var(--destructive-soft); color: var(--destructive) }
.marker.is-milestone { background: var(--selected); color: var(--primary-text) }

/* How a proposal passes */
.steps { display: grid; gap: 1.75rem; max-width: 42rem; padding: 0; counter-reset: step }
.steps li { display: grid; grid-template-columns: auto 1fr; gap: .3rem 1rem; margin: 0; counter-increment: step }
.steps li::before { content: counter(step); grid-row: span 2; display: grid; place-items: center; width: 2.25rem; height: 2.25rem; border-radius: 50%; background: var(--selected); color: var(--primary-text); font-weight: 600 }
.steps :is(h2, p) { margin: 0 }
.steps p { color: var(--muted-foreground); font-size: 1.05em }
