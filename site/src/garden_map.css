.map { container-type: inline-size; border-radius: var(--radius); background: var(--grass) }

/* The margin keeps the zoom buttons from covering a bed. */
.scroller { width: 100cqw; margin-bottom: 2.75rem }

.heading { display: flex; flex-wrap: wrap; justify-content: space-between; column-gap: .5em }
.heading > span { overflow: hidden; font-size: .9em; opacity: .85; text-overflow: ellipsis; white-space: nowrap }
.verdict { margin-block: auto; font-weight: 600; text-align: center }

/* Each crop is a row in its bed. A plan is only marked out, and a planted crop is filled in. */
.crops { display: flex; flex: 1; flex-wrap: wrap; gap: .2em; min-height: 0; margin-block: .1em }
.crops > span {
  display: flex;
  flex: 1 1 6em;
  align-items: center;
  justify-content: center;
  gap: .25em;
  min-width: 0;
  border: .12em solid transparent;
  border-radius: .3em;
  background: color-mix(in srgb, var(--family) 62%, white);
  color: #221a10;
  font-size: .9em;
  font-weight: 500;
  line-height: 1.1;
  text-align: center;
}
.crops.crowded > span { flex-basis: auto; padding-inline: .2em; font-size: .78em }
.crops > .planned { border: .12em dashed var(--family); background: none; color: inherit }
.crops :global(svg) { flex: none; width: 1em; height: 1em; color: #ffcf5c }

/* On a small screen the squares stay large enough to read, and the map scrolls sideways. */
@media (width < 60rem) {
  .scroller { overflow-x: auto }
  .scroller.zoomed { touch-action: none }
  div.drawing { min-width: calc(var(--columns) * 29px) }
  .drawing :global(.patch) { font-size: 13px }
  .crops > span, .crops.crowded > span { flex-basis: auto; padding-inline: .2em; font-size: 12px }
}

.bed.mine, .swatch.mine { border-color: #2f7fe0 }
.bed.shade-open, .swatch.shade-open { background: #a5d977; color: #17300a }
.bed.shade-spoils, .swatch.shade-spoils { background: #ffd477; color: #402a00 }
.bed.shade-resting, .swatch.shade-resting { background: repeating-linear-gradient(135deg, #5d554d 0 .5em, #504942 .5em 1em) }

.legend { --gap: .25rem 1.25rem; margin: 0; padding: 0; font-size: .85rem; list-style: none }
.legend li { display: flex; align-items: center; gap: .4rem; margin: 0 }
.swatch { width: 1.3rem; height: .9rem; border: 0 solid; border-radius: 3px }
.swatch.mine { border-width: 3px }
.swatch.planned { border: 2px dashed }
.swatch.planted { background: currentColor }

.picker { display: flex; flex-wrap: wrap; gap: .375rem }
.picker button { flex: none; border-radius: 1rem }
.picker [aria-pressed=true] { background: var(--foreground); color: var(--background) }
.count { font-weight: 400; opacity: .7 }
@media (width < 40rem) { .picker { flex-wrap: nowrap; overflow-x: auto; padding-block: 2px } }
