@import "stet/look";

/* The build works out the page's colors from this one. */
@palette { color: #4f46b8 }

/* Signing in */
.sign-in { width: 100%; max-width: 24rem; margin-inline: auto }
.signed-out { visibility: hidden }
.sign-in-again { width: 26rem; border: 0; background: none; box-shadow: none }
.sign-in-again[open] { display: grid; gap: 1rem }
.sign-in-again > .row { order: -1 }
.sign-in-again::backdrop { background: var(--background) }
fieldset[name=code] { display: contents }

/* Employers. src/colors.stet gives out these numbers. */
.color-0 { --employer: light-dark(#64748b, #94a3b8) }
.color-1 { --employer: light-dark(#2563eb, #60a5fa) }
.color-2 { --employer: light-dark(#d97706, #fbbf24) }
.color-3 { --employer: light-dark(#0d9488, #2dd4bf) }
.color-4 { --employer: light-dark(#db2777, #f472b6) }
.color-5 { --employer: light-dark(#9333ea, #c084fc) }
.color-6 { --employer: light-dark(#65a30d, #a3e635) }
.color-7 { --employer: light-dark(#92400e, #d6a77a) }

.employer::before {
  content: "";
  display: inline-block;
  width: .65em;
  height: .65em;
  margin-inline-end: .5em;
  border-radius: 3px;
  background: var(--employer);
}

.person { display: inline-flex; align-items: center; gap: .6rem }
