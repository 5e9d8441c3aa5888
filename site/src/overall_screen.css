/* On a phone, the names need the room that's between the first two columns. */
@media (width < 40rem) {
  .overall :global(:is(th, td):first-child) { padding-inline-end: 0 }
  .overall :global(:is(th, td):nth-child(2)) { padding-inline-start: 0.75rem }
}
