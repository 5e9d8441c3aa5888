.replay { --reserved-height: 30rem; --gap: 0.75rem; outline: 0; scroll-margin-top: 4.5rem }

@media (width >= 56rem) {
  .replay { position: sticky; top: 4.25rem }
}

.replay:has(.better) { --reserved-height: 33.5rem }
.better { padding: 0.5rem 1rem; border-radius: var(--radius); background: var(--selected); row-gap: 0 }

.controls { flex-wrap: nowrap }
.controls input { flex: 1; min-width: 0 }
.latest { min-height: 2.5rem }
aside { --gap: 0.75rem }

.charge.current { border-color: var(--primary); box-shadow: 0 0 0 1px var(--primary) }
.charge ul { padding: 0; list-style: none }

.timeline li { position: relative; padding: 0 }
.timeline .plain { display: flex; flex: 1; align-items: center; justify-content: start; gap: 0.5rem; padding: 0.35rem 0.75rem; border-radius: 0; outline-offset: -2px }
.timeline .plain:hover, .timeline [aria-current] { background: var(--selected) }

/* This takes the place of a collection's badge, at the end of its row. */
.again { position: absolute; inset: 0 0.6rem 0 auto; width: 5.5em; height: auto; font-size: 0.75rem; line-height: 1.15; white-space: normal }
