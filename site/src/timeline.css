/* The button has its room from the start, so that nothing moves when it comes. */
.invitation { display: grid; grid-template-columns: minmax(0, 1fr) 7.5rem; align-items: center; gap: 0.5rem; min-height: 2.25rem; outline: none }
.invitation p { margin: 0 }

.timeline { margin-top: 0.5rem; font-variant-numeric: tabular-nums }

.lane { display: grid; grid-template-columns: 6rem minmax(0, 1fr); align-items: center }
.lane.system { border-top: 1px solid var(--rule) }
.label { font-size: 0.9rem; font-weight: 600 }

/* A line runs down the middle of each week, where the arrows start and end. */
.track {
  display: grid;
  grid-auto-flow: dense;
  grid-template-columns: repeat(var(--columns), minmax(0, 1fr));
  align-items: center;
  gap: 3px 0;
  min-height: 2.2rem;
  padding-block: 0.35rem;
  background: linear-gradient(90deg, transparent calc(50% - 1px), var(--rule) 0 50%, transparent 0) 0 0 / calc(200% / var(--columns)) 100%;
}

.weeks { color: var(--muted-foreground); font-weight: 600 }
.weeks .track { min-height: 0; padding-block: 0; background: none }
.in-week { grid-column-end: span 2; text-align: center }

/* A changed week's old figure goes in the padding, so that it doesn't move the arrows. */
.customers { padding-bottom: 0.7rem }
.customers .in-week { position: relative }
.was { position: absolute; inset: 100% 0 auto; color: var(--carried); font-size: 0.72rem; font-weight: 600; line-height: 1.4 }

/* A phone zooms in on a field whose text is any smaller. */
.wanted {
  display: block;
  width: min(2.9rem, 100% - 2px);
  min-width: 0;
  height: 1.8rem;
  min-height: 0;
  margin-inline: auto;
  padding: 0;
  border: 1px solid var(--faint);
  border-radius: 6px;
  background: var(--paper);
  box-shadow: none;
  font-size: 1rem;
  text-align: center;
}

.wanted.zero { color: var(--faint) }
.wanted.lit { border-color: var(--ink); background: var(--ink); color: var(--paper); font-weight: 650 }
.wanted.changed { border: 2px solid var(--carried) }
.wanted.changed:not(.lit) { background: var(--carried-wash) }
.complaint { margin: 0 0 0.4rem; font-size: 0.875rem; overflow-wrap: anywhere }

.arrow {
  display: block;
  width: auto;
  min-height: 0;
  padding: 0 0.4rem 0 0;
  border-radius: 4px 0 0 4px;
  background: color-mix(in srgb, var(--ink) 20%, var(--paper));
  clip-path: polygon(0 0, calc(100% - 10px) 0, 100% 50%, calc(100% - 10px) 100%, 0 100%);
  color: var(--ink);
  font-size: 0.9rem;
  font-weight: 650;
  line-height: 1.65rem;
  text-align: center;
  transition: background 0.2s, color 0.2s;
}

button.arrow { cursor: pointer }
button.arrow:hover { background: color-mix(in srgb, var(--ink) 35%, var(--paper)) }
button.arrow.lit { background: var(--ink); color: var(--paper) }
button.arrow[aria-pressed="true"] { background: var(--foreground) }
button.arrow:focus-visible { outline: 2px dotted currentColor; outline-offset: -4px }

.hers .label { padding-inline-start: 0.75rem; color: var(--carried); font-weight: 500 }
.hers .track { padding-top: 0 }
.hers .arrow { background: color-mix(in srgb, var(--carried) 22%, var(--paper)); color: var(--carried) }
.short { display: inline-block; padding: 0.1rem 0.35rem; border-radius: 4px; background: var(--mistake-wash); color: var(--mistake); font-size: 0.78rem; font-weight: 650 }

/* It takes a whole line of the track, since a shortage can fall in any week. */
.no-orders { grid-column: 1 / -1; justify-self: start; padding-inline: 0.35rem; background: var(--paper); color: var(--carried); font-size: 0.9rem; font-style: italic }

.changes { columns: 15rem; margin: 0.7rem 0 0; padding: 0.6rem 1rem; border-radius: var(--radius); background: var(--carried-wash); font-size: 0.92rem; font-variant-numeric: tabular-nums; list-style: none }
.changes li { margin: 0; break-inside: avoid }

.reasons { display: grid; gap: 0.45rem; margin: 0.7rem 0 0; padding: 0.8rem 1rem; border-radius: var(--radius); background: var(--ink-wash); list-style: none }
.reasons li { display: flex; gap: 0.6rem; margin: 0; font-size: 0.92rem }
.reasons :global(svg) { flex: none; margin-top: 0.15rem; color: var(--ink) }

@media (max-width: 40rem) {
  /* A figure has a week's width, less an arrow's tip. */
  .lane { --room: calc((100vw - 6.4rem) * 2 / var(--columns) - 0.25rem); grid-template-columns: 4.3rem minmax(0, 1fr) }
  .label, .arrow, .no-orders { font-size: 0.78rem }
  .was span { display: none }
  .short { padding-inline: 0.05rem; font-size: 0.68rem; line-height: 1.1 }
}

/* High contrast takes backgrounds away, and has few colors. So an arrow is an outline, which is heavy
   if it leads to the picked one, and filled in if it's picked. */
@media (forced-colors: active) {
  .track { --rule: GrayText; forced-color-adjust: none }
  .track > :not(.arrow) { forced-color-adjust: auto }
  .lane.hers { padding-top: 0.35rem; border-top: 1px dashed }

  .lane .track .arrow { --edge: 1.5px; position: relative; border: 0; border-radius: 0; background: currentColor; color: CanvasText }
  .lane .track .arrow.lit { --edge: 5px }
  .lane .track .arrow[aria-pressed="true"] { background: CanvasText; color: Canvas }
  .lane.hers .track .arrow { color: LinkText }
  button.arrow:focus-visible { outline-offset: -7px }

  /* This hollows the arrow out. */
  .arrow:not([aria-pressed="true"])::before {
    --head: calc(100% - 10px + 0.75 * var(--edge));
    content: "";
    position: absolute;
    inset: var(--edge) 2px var(--edge) 1.5px;
    z-index: -1;
    background: Canvas;
    clip-path: polygon(0 0, var(--head) 0, 100% 50%, var(--head) 100%, 0 100%);
  }

  .wanted.lit { border-block-width: 5px }
  .wanted.changed { border-style: dashed }
}
