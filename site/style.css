@import "stet/look";

@palette { color: #4f46a5 }

:root { --radius: 10px }

.brand { display: flex; align-items: center; gap: 0.5rem; color: var(--primary-text); text-decoration: none }
article.stack > * { margin-block: 0 }
.flow > section { border-top: 1px solid var(--border); padding-top: 1.25rem }
.short-form { max-width: 30rem }

.lobby { padding-top: 10vh; max-width: 28rem }
.lobby > .brand { justify-content: center; font-size: 1.5rem; font-weight: 650 }

.tagline { margin-bottom: 1.5rem; text-align: center; text-wrap: balance }
.problem { padding: 12vh 1rem; text-align: center }

.sign-in { width: 100%; max-width: 24rem; margin-inline: auto }
.signed-out { visibility: hidden }
.sign-in-again { width: 26rem; border: 0; background: none; box-shadow: none }
.sign-in-again[open] { display: grid; gap: 1rem }
.sign-in-again > .row { order: -1 }
.sign-in-again::backdrop { background: var(--background) }

.with-sidebar { display: grid; gap: 1.25rem; align-items: start; grid-template-columns: minmax(0, 1fr) }
@media (min-width: 56rem) { .with-sidebar { grid-template-columns: 21rem minmax(0, 1fr) } }

.inline-form { display: flex; flex-flow: row wrap; gap: 0.5rem }
.inline-form > button { margin-top: 1.6rem }
.inline-form > div:first-child { flex: 1 1 12rem }

.team-panel { --gap: 1.5rem }
.team-panel h2 { font-size: 1.35rem }
.team-panel > header { margin: 0 }
.picker { display: grid; gap: 0.4rem }

.person { display: flex; align-items: center; gap: 0.75rem }
.person b, .subject b { display: block; font-weight: 550 }

.halves, .tiles { display: grid; gap: 1.25rem }
.halves { grid-template-columns: repeat(auto-fit, minmax(min(24rem, 100%), 1fr)); align-items: start }
.tiles { grid-template-columns: repeat(auto-fill, minmax(min(21rem, 100%), 1fr)) }
.tile { --gap: 0.5rem; color: inherit; text-decoration: none; overflow-wrap: anywhere }
.tile .row > .badge { margin-inline-start: auto }
a.tile:hover { border-color: var(--ring) }

.plan-form { max-width: 46rem; --gap: 1.5rem }
.plan-form input[type=number] { max-width: 7rem }
.question-field { display: grid; grid-template-columns: 1fr auto; gap: 0.25rem; width: 100% }
.question-field input { width: 100% }
.turnout b { font-size: 2.5rem; line-height: 1; color: var(--primary-text) }
.intro { white-space: pre-line; overflow-wrap: anywhere }
.questions { display: grid; gap: 0.4rem; overflow-wrap: anywhere }

.eyebrow { color: var(--primary-text); font-size: 0.75rem; font-weight: 650; letter-spacing: 0.06em; text-transform: uppercase }
.waiting { padding: 1.75rem; border-color: transparent; background: var(--selected) }
.waiting h2 { font-size: 1.4rem }

.reading { width: 100%; max-width: 46rem; margin-inline: auto; --gap: 1.25rem }
.promise { display: flex; gap: 0.75rem; max-width: none; padding: 0.9rem 1.1rem; border-radius: var(--radius); background: var(--selected) }
.promise svg { flex: none; width: 1.4rem; height: 1.4rem; color: var(--primary-text) }
.thanks { align-items: center; justify-items: center; padding-block: 3rem; text-align: center }
.thanks > svg { width: 3rem; height: 3rem; color: var(--success) }

/* The scale runs from orange to teal, which people who confuse red and green can tell apart. */
.lowest { --tone: #e8552a; --strength: 58% }
.low { --tone: #eb9a3c }
.middle { --tone: #a9adb8 }
.high { --tone: #5cc2b8 }
.highest { --tone: #00a39b; --strength: 60% }

.heat { display: flex; align-items: center; justify-content: center; gap: 0.35rem; height: 2.1rem; border-radius: 6px; background: color-mix(in oklab, var(--tone) var(--strength, 36%), var(--background)); print-color-adjust: exact }
.heat small { color: inherit }
.withheld { display: flex; align-items: center; gap: 0.4rem; border-radius: 6px; color: var(--muted-foreground); background: repeating-linear-gradient(135deg, var(--secondary) 0 5px, var(--muted) 5px 10px) }
.withheld svg { flex: none }

.heat-map table { width: 100% }
.heat-map thead th { min-width: 7.5rem; padding-block: 0.5rem; white-space: normal; overflow-wrap: anywhere; vertical-align: bottom }
/* The headings stay in view, so a long question mustn't cover the rows. */
.heat-map thead th > * { display: block; max-height: 50vh; overflow-y: auto }
/* Names wrap, to leave room for a figure, and a deep chart's indents shrink, to leave room for names. */
.heat-map thead th:first-child { --names: min(14rem + var(--levels) * 1rem, 28rem, 54vw); width: var(--names); min-width: var(--names) }
.team-name { display: block; margin-left: calc(var(--depth) * min(1rem, 45% / var(--levels))); overflow-wrap: anywhere }
.heat-map td:has(.heat) { padding: 3px }
.heat-map tr:has(.everyone-else) { font-style: italic }
.everyone-else, .nobody { color: var(--muted-foreground) }
.nobody { border: 1px dashed var(--border); background: none }
.legend { display: flex; flex-wrap: wrap; gap: 0.25rem 1.5rem; max-width: none; font-size: 0.8rem }
.legend span { display: flex; align-items: center; gap: 0.35rem }
.heat-strip { display: grid; grid-template-columns: repeat(auto-fill, minmax(2.75rem, 1fr)); gap: 4px }
