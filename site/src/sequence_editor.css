.step { display: flex; flex: 1; flex-wrap: wrap; align-items: center; gap: 0 0.5rem }
.position { width: 1.2rem; text-align: end }
.what { flex: 1 }
.stored { width: 3rem; text-align: end }
.stored-heading { margin-bottom: -0.75rem; margin-inline-end: 2.9rem; text-align: end }
.mistake { flex-basis: 100%; padding-inline-start: 1.7rem }

.choices { display: flex; flex-wrap: wrap; gap: 0.35rem; outline: 0 }
.choices button { width: auto; padding: 0 }
.choices button:hover { translate: 0 -1px; filter: saturate(1.5) }
h3 { margin-bottom: -0.6rem }
