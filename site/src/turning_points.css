.summary p { margin: 0 }

.turning-point h3 button { font: inherit }
