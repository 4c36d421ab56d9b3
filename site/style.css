@import "stet/look";

@palette { color: #4f46a5 }

:root { --radius: 10px }

.brand { display: flex; align-items: center; gap: 0.5rem; color: var(--primary-text); text-decoration: none }
.short-form { max-width: 30rem }

.lobby { padding-top: 10vh; max-width: 28rem }
.lobby > .brand { justify-content: center; font-size: 1.5rem; font-weight: 650 }

.sign-in { width: 100%; max-width: 24rem; margin-inline: auto }
.signed-out { visibility: hidden }
.sign-in-again { width: 26rem; border: 0; background: none; box-shadow: none }
.sign-in-again[open] { display: grid; gap: 1rem }
.sign-in-again > .row { order: -1 }
.sign-in-again::backdrop { background: var(--background) }
fieldset[name=code] { display: contents }
