/* A long title and briefing scroll by themselves, so that they can't push the lanes out of sight. */
@media (width < 56rem) {
  .briefing { max-height: max(4.5rem, 100dvh - 40rem); overflow-y: auto }
}
