/* The game takes the focus so that it hears keys. The margin keeps that from scrolling the page. */
.game { outline: 0; scroll-margin-top: 200vh }
h2 { margin-bottom: -0.6rem }

/* Each list ends partway through a row, to show that it scrolls. */
.coming { max-height: 25.2rem }
.history { max-height: 9.9rem }
.turn.faint { color: var(--muted-foreground); background: var(--secondary) }

.glance { display: none }

/* The sidebar is out of sight, so the floor shrinks to share the screen with the glance. */
@media (width < 56rem) {
  .play { --reserved-height: 32rem; --gap: 0.5rem }
  .glance { display: flex; gap: 0.5rem; min-height: 3.5rem; font-size: min(0.8rem, 3.1vw) }
}

.glance dl { display: block; flex: none; margin: 0 }
.glance dt { color: var(--muted-foreground) }
.glance dd { margin: 0; font-size: 1.5rem; font-weight: 700 }
.glance ol { display: grid; flex: 1; grid-template-columns: repeat(3, minmax(0, 1fr)); gap: 0.25rem; margin: 0; padding: 0; list-style: none }
.glance li { position: relative; display: grid; place-content: center start; justify-items: start; gap: 0.2rem; margin: 0; padding: 0.2rem; border: 1px solid var(--border); border-radius: var(--radius) }
.glance .kind { min-width: 0; padding-inline: 0.3em }
.glance .pallet-tag { padding-inline: 0.3em }
.glance .turn { position: absolute; inset: 0.25rem 0.25rem auto auto; min-width: 1.1rem; font-size: 0.7rem; line-height: 1.1rem }
