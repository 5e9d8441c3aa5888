.summary p { margin: 0 }

.turning-point { display: grid; gap: 0.3rem; padding: 0.8rem 1rem }
.turning-point > * { margin: 0 }
.turning-point > button { justify-self: start }
.turning-point h3 button { font: inherit }
