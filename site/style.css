@import "stet/look";

/* The color is a crane's safety orange. */
@palette { color: #c2570c; gray: warm }

:root {
  --floor: light-dark(#e9e5df, #26231f);
  --wall: light-dark(#4a443d, #777067);
  --hazard: #f2b705;
}

/* The line above a section is hazard tape. */
.flow > section { border-top: 5px solid; border-image: repeating-linear-gradient(-45deg, var(--hazard) 0 8px, transparent 8px 16px) 5 }

/* A heading or a dialog holds people's own words, which may have no spaces to break at. */
hgroup, dialog :is(h2, p) { overflow-wrap: anywhere }

/* A question's detail is one text, which may have paragraphs. */
dialog p { white-space: pre-line }

.with-sidebar { display: grid; grid-template-columns: minmax(0, 1fr) 23rem; gap: 1.5rem; align-items: start }

@media (width < 56rem) {
  .with-sidebar { grid-template-columns: minmax(0, 1fr) }
}

/* Whatever stands for a pallet takes its colors from the --hue of its goods. */
.goods {
  --goods-edge: light-dark(oklch(0.72 0.12 var(--hue)), oklch(0.56 0.11 var(--hue)));
  color: light-dark(oklch(0.33 0.09 var(--hue)), oklch(0.95 0.04 var(--hue)));
  background: light-dark(oklch(0.91 0.07 var(--hue)), oklch(0.39 0.08 var(--hue)));
}

.pallet-tag, .kind { display: inline-flex; align-items: center; gap: 0.35em; white-space: nowrap; vertical-align: middle }
.pallet-tag { padding: 0.1em 0.5em; border-radius: 0.35em; font-weight: 600 }
.kind { min-width: 5.9em; color: var(--muted-foreground) }
.kind-announced { color: var(--foreground); font-weight: 600 }
.kind-surprise { color: var(--destructive); font-weight: 600 }

/* A pallet's place in the order of announced collections. */
.turn {
  min-width: 1.35rem;
  border-radius: 1rem;
  color: var(--background);
  background: var(--foreground);
  font-size: 0.78rem;
  font-weight: 700;
  line-height: 1.35rem;
  text-align: center;
}

.prompt { min-height: 3.25rem; padding: 0.4rem 1rem; border: 1px solid var(--border); border-radius: var(--radius); row-gap: 0 }
.prompt p { font-size: 1.05rem; font-weight: 600 }

/* The prompt may take two lines here, and the floor mustn't jump when it does. */
@media (width < 40rem) {
  .prompt { min-height: 4.5rem }
}

.score { grid-template-columns: repeat(3, 1fr) }

.timeline { margin: 0; padding: 0; overflow-y: auto; border: 1px solid var(--border); border-radius: var(--radius); list-style: none }
.timeline li { display: flex; align-items: center; gap: 0.5rem; padding: 0.35rem 0.75rem }
.timeline li + li { border-top: 1px solid var(--border) }
.timeline .end { margin-inline-start: auto }

/* A card in a review: a charge or a turning point. */
.finding { display: grid; gap: 0.3rem; padding: 0.8rem 1rem }
.finding > * { margin: 0 }
.finding > button { justify-self: start }

.player { display: inline-flex; align-items: center; gap: 0.6rem; overflow-wrap: anywhere }

/* A table of players is narrow on a phone, and beside a tablet's sidebar. Its figures then take the
   room that they need, and the names get the rest. */
.overall, .ranking { container: players / inline-size }

@container players (width < 38rem) {
  .player .avatar { display: none }
  :is(.overall, .ranking) :is(th, td) { padding-inline: 0.5rem 0 }
  :is(.overall, .ranking) :is(th, td):first-child { padding-inline: 0 }
  :is(.overall, .ranking) td.wrap { width: 100%; min-width: 0; max-width: 0 }
}

/* This is "Finished", picked by position since a column's class doesn't reach its heading. A ranking
   reads better as rows than as cards, so a phone does without it. */
.ranking :is(th, td):nth-child(5) {
  @container players (width < 38rem) { padding-inline-start: 1rem }
  @media (width < 40rem) { display: none }
}

.shift-cards { display: grid; grid-template-columns: repeat(auto-fill, minmax(min(100%, 19rem), 1fr)); gap: 1rem }

/* On a tablet, a long name gives way to the rest of the top bar. */
.own-name { max-width: min(12rem, 100vw - 45.5rem); overflow: hidden; text-overflow: ellipsis }

.sign-in { width: 100%; max-width: 24rem; margin-inline: auto }
.signed-out { visibility: hidden }
.sign-in-again { width: 26rem; border: 0; background: none; box-shadow: none }
.sign-in-again[open] { display: grid; gap: 1rem }
.sign-in-again > .row { order: -1 }
.sign-in-again::backdrop { background: var(--background) }
fieldset[name=code] { display: contents }
