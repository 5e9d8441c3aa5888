/* A long title and briefing scroll by themselves, so that they can't push the lanes out of sight. */
@media (width < 56rem) {
  .briefing { max-height: max(4.5rem, 100dvh - 40rem); overflow-y: auto }
  .briefing:has(+ .closed) { max-height: max(2.25rem, 100dvh - 45rem) }
  .closed { padding-block: 0.3rem }
}
