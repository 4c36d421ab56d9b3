@import "stet/look";

@palette { color: #4f46a5 }

:root { --radius: 10px }

.brand { display: flex; align-items: center; gap: 0.5rem; color: var(--primary-text); text-decoration: none }
.short-form { max-width: 30rem }

.lobby { padding-top: 10vh; max-width: 28rem }
.lobby > .brand { justify-content: center; font-size: 1.5rem; font-weight: 650 }

.sign-in { width: 100%; max-width: 24rem; margin-inline: auto }
.signed-out { visibility: hidden }
.sign-in-again { width: 26rem; border: 0; background: none; box-shadow: none }
.sign-in-again[open] { display: grid; gap: 1rem }
.sign-in-again > .row { order: -1 }
.sign-in-again::backdrop { background: var(--background) }
fieldset[name=code] { display: contents }

.with-sidebar { display: grid; gap: 1.25rem; align-items: start; grid-template-columns: minmax(0, 1fr) }
@media (min-width: 56rem) { .with-sidebar { grid-template-columns: 21rem minmax(0, 1fr) } }

.inline-form { display: flex; flex-flow: row wrap; gap: 0.5rem }
.inline-form > button { margin-top: 1.6rem }
.inline-form > div:first-child { flex: 1 1 12rem }

.team-panel { --gap: 1.5rem }
.team-panel h2 { font-size: 1.35rem }
.team-panel > header { margin: 0 }
.picker { display: grid; gap: 0.4rem }

.person { display: flex; align-items: center; gap: 0.75rem }
.person b { display: block; font-weight: 550 }
