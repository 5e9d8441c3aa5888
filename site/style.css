@import "stet/look";

/* The color is a crane's safety orange. */
@palette { color: #c2570c; gray: warm }

:root {
  --floor: light-dark(#e9e5df, #26231f);
  --wall: light-dark(#4a443d, #777067);
  --hazard: #f2b705;
}

.with-sidebar { display: grid; grid-template-columns: minmax(0, 1fr) 23rem; gap: 1.5rem; align-items: start }

@media (width < 56rem) {
  .with-sidebar { grid-template-columns: minmax(0, 1fr) }
}

/* Whatever stands for a pallet takes its colors from the --hue of its goods. */
.goods {
  --goods-edge: light-dark(oklch(0.72 0.12 var(--hue)), oklch(0.56 0.11 var(--hue)));
  color: light-dark(oklch(0.33 0.09 var(--hue)), oklch(0.95 0.04 var(--hue)));
  background: light-dark(oklch(0.91 0.07 var(--hue)), oklch(0.39 0.08 var(--hue)));
}

.pallet-tag, .kind { display: inline-flex; align-items: center; gap: 0.35em; white-space: nowrap; vertical-align: middle }
.pallet-tag { padding: 0.1em 0.5em; border-radius: 0.35em; font-weight: 600 }
.kind { min-width: 5.2em; color: var(--muted-foreground) }
.kind-announced { color: var(--foreground); font-weight: 600 }
.kind-surprise { color: var(--destructive); font-weight: 600 }

.own-name { max-width: 12rem; overflow: hidden; text-overflow: ellipsis }

.sign-in { width: 100%; max-width: 24rem; margin-inline: auto }
.signed-out { visibility: hidden }
.sign-in-again { width: 26rem; border: 0; background: none; box-shadow: none }
.sign-in-again[open] { display: grid; gap: 1rem }
.sign-in-again > .row { order: -1 }
.sign-in-again::backdrop { background: var(--background) }
fieldset[name=code] { display: contents }
