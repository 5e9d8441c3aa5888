/* The game takes the focus so that it hears keys. The margin keeps that from scrolling the page. */
.game { outline: 0; scroll-margin-top: 200vh }
h2 { margin-bottom: -0.6rem }

/* Each list ends partway through a row, to show that it scrolls. */
.coming { max-height: 25.2rem }
.history { max-height: 9.9rem }
.turn.faint { color: var(--muted-foreground); background: var(--secondary) }
