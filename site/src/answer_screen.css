.reply { max-width: none }
.rating { display: grid; gap: 0.9rem }
.statement { display: grid; grid-template-columns: auto 1fr auto; gap: 0.5rem; align-items: baseline; overflow-wrap: anywhere }
.statement h2 { margin: 0; text-wrap: pretty }
.statement button:disabled { visibility: hidden }

.scale { display: grid; gap: 0.5rem }
.scale label {
  display: flex;
  align-items: center;
  gap: 0.5rem;
  width: auto;
  padding: 0.7rem 0.5rem;
  border: 1px solid var(--border);
  border-radius: var(--radius);
  cursor: pointer;
}
.scale label:hover { background: var(--muted) }
.scale label:has(:checked) { border-color: var(--ring); background: var(--selected) }

@media (min-width: 44rem) {
  .scale { grid-template-columns: repeat(5, 1fr) }
  .scale label { flex-direction: column; text-align: center }
}
