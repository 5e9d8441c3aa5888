article { display: grid; grid-template-rows: auto 1fr auto; gap: 0.75rem; overflow-wrap: anywhere }
.top { display: grid; grid-template-columns: auto 1fr auto; align-items: center; gap: 0.9rem }
article > *, h3 { margin: 0 }
h3 { font-size: 1.1rem }
.outcome { font-weight: 600 }

.thumbnail { display: grid; grid-auto-flow: column; place-content: center; align-items: end; gap: 2px; width: 4.25rem; height: 4.25rem; border-radius: var(--radius); background: var(--floor) }
.thumbnail span { display: grid; gap: 2px; padding-top: 2px; border-top: 2px solid var(--wall) }
.thumbnail i { width: calc(3rem / var(--cells) - 2px); aspect-ratio: 1; border-radius: 2px; background: color-mix(in oklab, var(--wall) 30%, transparent) }
.thumbnail i:first-child { background: var(--primary) }
