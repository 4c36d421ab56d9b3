.department { display: flex; flex-flow: row wrap; gap: 0.5rem; margin: 0; padding: 0.75rem; border: 1px solid var(--ring); border-radius: var(--radius) }
.department figcaption { flex-basis: 100%; margin: 0; color: var(--primary-text); font-weight: 550 }
.example-team { display: grid; flex: auto; justify-items: center; gap: 0.4rem; padding: 0.9rem; border-radius: 6px }
.example-team:not(.withheld) { color: var(--primary-text); background: var(--selected) }
.example-team div { display: flex; font-size: 1.25rem }
