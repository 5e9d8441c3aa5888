.welcome { --reserved-height: 28rem; display: flex; flex-wrap: wrap; align-items: center; gap: 1.5rem 4rem; min-height: 80dvh }
.welcome > .stack { flex: 1 1 26rem }
h1 { font-size: clamp(2rem, 5vw, 3.2rem) }
p { font-size: 1.15rem }
