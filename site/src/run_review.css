.replay { --reserved-height: 27rem; --gap: 0.75rem; outline: 0; scroll-margin-top: 4.5rem }

@media (width >= 56rem) {
  .replay { position: sticky; top: 4.25rem }
}

.replay:has(.better) { --reserved-height: 30.5rem }
.better { padding: 0.5rem 1rem; border-radius: var(--radius); background: var(--selected); row-gap: 0 }

.controls { flex-wrap: nowrap }
.controls input { flex: 1; min-width: 0 }
aside { --gap: 0.75rem }

.charge { display: grid; gap: 0.3rem; padding: 0.8rem 1rem }
.charge.current { border-color: var(--primary); box-shadow: 0 0 0 1px var(--primary) }
.charge > * { margin: 0 }
.charge ul { padding: 0; list-style: none }
.charge button { justify-self: start }

.timeline li { padding: 0 }
.timeline button { display: flex; flex: 1; align-items: center; justify-content: start; gap: 0.5rem; padding: 0.35rem 0.75rem; border-radius: 0; outline-offset: -2px }
.timeline button:hover, .timeline [aria-current] { background: var(--selected) }
