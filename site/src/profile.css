.profile { --plot: 13rem; --tarmac: 1.7rem; --gutter: 3.2rem; break-inside: avoid }
.scroller { overflow-x: auto }

.road {
  position: relative;
  display: flex;
  gap: 0.5rem;
  min-width: min-content;
  padding-left: var(--gutter);
}

.road::before {
  content: "";
  position: absolute;
  inset: var(--plot) 0 auto;
  height: var(--tarmac);
  border-radius: 4px;
  background: var(--asphalt);
  print-color-adjust: exact;
}

.plot { position: absolute; inset: 0 0 auto var(--gutter); height: var(--plot) }

.margin, .margin-key::before {
  border-top: 2px dashed var(--load);
  border-bottom: 2px solid var(--load);
  background: color-mix(in srgb, var(--load) 22%, transparent);
  print-color-adjust: exact;
}

.margin { position: absolute; inset-inline: 0 }
.margin-key { display: flex; align-items: center; gap: 0.4rem; font-size: 0.8rem }
.margin-key::before { content: ""; width: 1.4rem; height: 0.6rem }
figcaption { display: flex; flex-wrap: wrap; gap: 0.2rem 1.1rem; color: var(--muted-foreground) }

.truck { position: relative; flex: none; width: 6rem; height: var(--plot) }
.truck svg { position: absolute; bottom: 0; width: 6rem; color: var(--structure) }
.glass { fill: var(--card) }
.wheel { fill: var(--structure); stroke: var(--card); stroke-width: 1.5 }

/* The cargo stands on the trailer, so the part that's below the deck is cut away. */
.cargo {
  position: absolute;
  bottom: 0;
  width: 3.9rem;
  background: repeating-linear-gradient(90deg, var(--load) 0 14px, #0003 14px 16px), var(--load);
  clip-path: inset(0 0 1rem);
  print-color-adjust: exact;
}

.span { position: relative; flex: 1 0 5.5rem }
.span p { margin: 0.35rem 0 0.5rem; font-size: 0.78rem; line-height: 1.25; text-align: center; overflow-wrap: anywhere }
.span p :global(svg) { color: var(--tone) }
.columns-of-lanes { display: flex; justify-content: center; gap: 2px }
.column { display: grid; flex: none; grid-template-rows: var(--plot) var(--tarmac); width: 1.7rem }

.lane-number {
  place-self: center;
  width: 1.25rem;
  border-radius: 50%;
  color: #c9ced4;
  font-size: 0.75rem;
  font-weight: 700;
  line-height: 1.25rem;
  text-align: center;
  print-color-adjust: exact;
}

.lane-number.picked { background: white; color: var(--asphalt) }

/* On a phone the columns are slim, so that a short route fits without scrolling. */
@media (width < 48rem) {
  .profile { --plot: 10rem; --gutter: 2.6rem; padding-inline: 0.6rem }
  .road { gap: 0.35rem }
  .truck { display: none }
  .span { flex-basis: auto }
  .span p { display: grid; justify-items: center }
  .columns-of-lanes { gap: 1px }
  .column { width: 0.75rem }
  .lane-number { width: 0.75rem; border-radius: 3px; font-size: 0.65rem }
}

@media print { .profile { display: none } }
