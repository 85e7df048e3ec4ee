@import "stet/look";

/* Blue ink on warm paper, with a book face for headings and statements. */
@palette { color: #27497f; gray: warm }

:root {
  --font-size: 15px;
  --font-heading: "Iowan Old Style", Charter, Georgia, "Liberation Serif", serif;
}

h1 { font-size: 2.1rem; letter-spacing: -0.01em }
h2, h3 { margin-bottom: 0; font-family: var(--font-heading) }
h2 { font-size: 1.5rem }
h3 { font-size: 1.35rem }
main { overflow-wrap: anywhere }
main.flow > :is(hgroup, .standing, .stats, .card, .alert, figure) { margin-bottom: 1.75rem }
hgroup > .deadline { margin-top: 0.3rem }
legend { font-weight: 600 }
main form { max-width: none }
main.medium { width: 100%; max-width: 54rem; margin-inline: auto }

.brand { display: flex; align-items: center; gap: 0.5rem; font: 700 1.15rem var(--font-heading); text-decoration: none }
.back { display: inline-flex; align-items: center; gap: 0.35rem; width: fit-content; color: var(--muted-foreground); text-decoration: none }
.back:hover { color: var(--foreground) }
.two-lines > * { display: block }
.two-lines > small { color: var(--muted-foreground); font-weight: 400 }
.written { white-space: pre-wrap }
.people > li { flex-wrap: wrap; align-items: center }
.people > li > div { flex: 1 1 16rem }
.people small { white-space: normal }
.with-aside { display: flex; flex-wrap: wrap; align-items: start; gap: 2rem 2.5rem }
.with-aside > :first-child { flex: 999 1 32rem; min-width: 0; gap: 2rem }
.with-aside > aside { flex: 1 1 21rem; min-width: 0 }

/* Scholarships */
.tiles { display: grid; grid-template-columns: repeat(auto-fill, minmax(min(24rem, 100%), 1fr)); gap: 1rem; padding: 0; list-style: none }
.tiles > li { display: flex; flex-direction: column; margin: 0 }
.tiles footer { margin-top: auto }
h2 + .tiles { margin-top: 0.5rem }
.kinds { display: flex; flex-wrap: wrap; gap: 0.35rem; padding: 0; list-style: none }
.kinds > li { margin: 0 }
.deadline { display: inline-flex; align-items: center; gap: 0.35rem; font-size: 0.875rem }
.deadline:not(.warning) { color: var(--muted-foreground) }
.who-counts { display: grid; grid-template-columns: 1fr; gap: 0.6rem; padding-inline: 1.25rem; font-size: 0.875rem }
.who-counts > div { display: block }
.who-counts dt { color: var(--foreground); font-weight: 600 }
.who-counts dd { margin: 0; color: var(--muted-foreground) }
input.date { max-width: 12rem }
.kind-fields { display: grid; grid-template-columns: 3fr 5fr 5.5rem auto; gap: 0.6rem; align-items: start }
.kind-fields > button { margin-top: 1.7rem }

/* A table that's sorted by two columns numbers them in its headers. */
.file-table th small { display: none }

/* How near a file is to complete */
.standing { --tone: var(--warning); display: flex; flex-wrap: wrap; align-items: center; gap: 0.75rem 1rem; padding: 1.1rem 1.4rem; border-radius: 0.75rem; background: var(--warning-soft) }
.standing.complete { --tone: var(--success); background: var(--success-soft) }
.standing > svg { width: 2rem; height: 2rem; color: var(--tone) }
.standing > div { flex: 1 1 14rem }
.meter { display: inline-flex; align-items: center; gap: 0.5rem; font-size: 0.875rem; white-space: nowrap }
.meter > span { display: flex; gap: 2px; width: 5.5rem }
.meter i { flex: 1; height: 0.5rem; border-radius: 2px; background: color-mix(in srgb, var(--foreground) 15%, transparent) }
.meter i.filled { background: var(--success-mark) }

/* Statements */
.statement { font: 1.15rem / 1.6 var(--font-heading) }
textarea.statement { min-height: 16rem; padding: 1rem 1.25rem }
.letter > * { margin-block: 0 }
blockquote { padding-inline-start: 0.9rem; border-inline-start: 3px solid var(--ring); color: var(--foreground) }
.letter { padding: clamp(1rem, 3vw, 2rem) }
.note { display: flex; gap: 0.5rem; color: var(--muted-foreground); font-size: 0.875rem }
.note > svg { flex: none; margin-top: 0.15rem }
.unsaved { width: 100%; max-width: 54rem; margin-inline: auto; padding-inline: 1rem }
.capacities { display: grid; grid-template-columns: repeat(auto-fit, minmax(13rem, 1fr)); gap: 0.6rem }
.capacities label { margin: 0; padding: 0.8rem; width: auto; border: 1px solid var(--border); border-radius: 0.6rem; background: var(--card); cursor: pointer }
.capacities label:has(:checked) { border-color: var(--ring); background: var(--selected) }
.capacities small { display: block }

/* Finding a phrase */
.finder { --gap: 0.6rem }
.finder > * { margin-block: 0 }
.finder form { display: flex; flex-flow: row nowrap; align-items: start; gap: 0.6rem }
.finder form > div { flex: 0 1 32rem; min-width: 0 }
.finder form > button { flex: none; margin-top: 1.7rem }
.hits .row { row-gap: 0 }
.hits a { font-weight: 600 }
.hits p { margin: 0.25rem 0 0 }

/* Rulings */
small.exclusion { display: block; color: var(--destructive) }
.more-time { width: fit-content; margin-top: 0.25rem }
dialog.ruling { width: 32rem }
.history p { margin: 0.25rem 0 0 }

@media (width < 40rem) {
  .background { order: -1 }
  .people > li > .row { flex: 0 1 auto; flex-wrap: wrap; margin-inline-start: 3rem }
  .kind-fields { grid-template-columns: 1fr 5.5rem auto; padding-bottom: 1rem; border-bottom: 1px solid var(--border) }
  .kind-fields > :nth-child(2) { grid-area: 2 / 1 / auto / -1 }
}

/* Signing in */
.welcome { display: grid; align-content: center; gap: 2rem 5rem; max-width: 70rem; min-height: 100dvh; margin-inline: auto; padding: 2rem 1.25rem }
.welcome > :first-child h1 { font-size: clamp(2rem, 5vw, 3.2rem); line-height: 1.08 }
.welcome > :first-child p { color: var(--muted-foreground); font-size: 1.1rem }

@media (width >= 56rem) {
  .welcome { grid-template-columns: minmax(0, 1fr) 24rem }
  .welcome > .sign-in { grid-area: 1 / 2 / span 2; align-self: center }
}

.sign-in { width: 100%; max-width: 24rem; margin-inline: auto }
.sign-in button { width: 100% }
.signed-out { visibility: hidden }
.sign-in-again { width: 26rem; border: 0; background: none; box-shadow: none }
.sign-in-again[open] { display: grid; gap: 1rem }
.sign-in-again > .row { order: -1 }
.sign-in-again::backdrop { background: var(--background) }
fieldset[name=code] { display: contents }
