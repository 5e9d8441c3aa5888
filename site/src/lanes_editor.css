.lanes { display: grid; gap: 0.4rem }
.lanes .row { flex-wrap: nowrap; white-space: nowrap }
strong { width: 1em }
.slots { display: flex; flex: 1; gap: 3px; padding-inline-start: 3px; border-inline-start: 4px solid var(--wall) }
.slots i { flex: 0 1 1.6rem; height: 1.6rem; border: 1px dashed var(--input); border-radius: 4px; background: var(--secondary) }
