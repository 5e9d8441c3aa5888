.editor { display: grid; gap: 1.5rem; max-width: none }
aside { position: sticky; top: 4.5rem }
.readiness { display: grid; gap: 0.25rem; align-content: start; min-height: 5rem; padding-top: 0.75rem; border-top: 1px solid var(--border) }
