/* This fits the widest goods, so that the lanes line up after them. */
.what { min-width: 6.75em; text-align: start }
