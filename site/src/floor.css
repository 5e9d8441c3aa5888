.floor {
  --row: clamp(3.1rem, min((100dvh - var(--reserved-height, 22rem)) / (var(--aisle) + 1), 84vw / var(--columns)), 5.75rem);
  --column: calc(100% / var(--columns));
  --leg: 260ms;
  padding: 1.25rem 0.4rem 1.9rem;
  border-radius: var(--radius);
  background: var(--floor);
  isolation: isolate;
  user-select: none;
}

.bounds {
  position: relative;
  max-width: calc(var(--columns) * 7.25rem);
  height: calc((var(--aisle) + 1) * var(--row));
  margin-inline: auto;
}

.lane, .crate { position: absolute; left: calc(var(--x) * var(--column)); top: calc(var(--y) * var(--row)) }

/* The shadows are the rack's sides and its back wall. */
.lane {
  display: flex;
  flex-direction: column;
  align-items: stretch;
  gap: 0;
  width: var(--column);
  height: auto;
  padding: 0;
  border: 0;
  border-radius: 0;
  background: color-mix(in oklab, var(--card) 55%, var(--floor));
  box-shadow: inset 1px 0 var(--wall), inset -1px 0 var(--wall), 1px 0 var(--wall), -1px 0 var(--wall), 0 -6px 0 1px var(--wall);
  opacity: 1;
  cursor: default;
}

.lane i { height: calc(var(--row) - 10px); margin: 5px 7px; border: 1px dashed color-mix(in oklab, var(--wall) 35%, transparent); border-radius: 6px }
.lane b { height: calc(var(--row) * 0.5); align-content: center; color: var(--muted-foreground); font-size: 1.1rem; line-height: 1; text-align: center }
.lane small { display: inline; font-weight: 400 }
.lane[aria-disabled=false]:enabled { cursor: pointer }
.lane[aria-disabled=false]:enabled b { color: #261c00; background: var(--hazard) }
.lane[aria-disabled=false]:enabled:hover { background: color-mix(in oklab, var(--hazard) 25%, var(--card)) }

.bays { position: absolute; inset: auto 0 0; display: flex; height: var(--row) }

/* A bay's name is painted on the floor just below it. */
.bays span {
  width: calc(var(--column) - 4px);
  margin-inline: 2px;
  border: 2px dashed var(--input);
  border-radius: 9px;
  color: var(--muted-foreground);
  font-size: 0.7rem;
  font-weight: 700;
  letter-spacing: 0.08em;
  line-height: calc(2 * var(--row) + 1.4rem);
  text-align: center;
  text-transform: uppercase;
  pointer-events: none;
}

.bays .aside {
  flex: 1;
  border-color: transparent;
  background: repeating-linear-gradient(-45deg, color-mix(in oklab, var(--hazard) 28%, transparent) 0 10px, transparent 10px 20px) padding-box;
}

/* A pallet backs out of its lane before it goes along the aisle, and the other way round to go in. */
.crate {
  display: grid;
  place-content: center;
  justify-items: center;
  gap: 2px;
  width: calc(var(--column) - 12px);
  height: calc(var(--row) - 10px);
  margin: 5px 6px;
  border: 1px solid var(--goods-edge);
  border-bottom: 5px solid #a9793f;
  border-radius: 6px;
  font-size: clamp(0.62rem, var(--row) * 0.19, 0.9rem);
  font-weight: 650;
  line-height: 1.1;
  pointer-events: none;
  transition: top var(--leg) ease-in-out, left var(--leg) ease-in-out var(--leg);
  animation: appear 200ms ease-out;
}

.crate.stored { transition: left var(--leg) ease-in-out, top var(--leg) ease-in-out var(--leg) }
.crate.held { z-index: 1; box-shadow: 0 0 0 2px var(--foreground), 0 6px 14px #0004 }
.picture { width: calc(var(--row) * 0.34); height: calc(var(--row) * 0.34) }
.turn { position: absolute; top: -4px; right: -4px }

@media (width < 40rem) {
  .crate { width: calc(var(--column) - 6px); margin-inline: 3px }
  .turn { top: -6px; min-width: 1.1rem; font-size: 0.7rem; line-height: 1.1rem }
}

@keyframes appear { from { opacity: 0; scale: 0.85 } }

@media (prefers-reduced-motion) {
  .crate, .crate.stored { transition: none; animation: none }
}
