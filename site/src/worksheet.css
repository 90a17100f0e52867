.worksheet {
  --cell-height: 2.4rem;
  display: table;
  width: 100%;
  border-collapse: separate;
  border-spacing: 3px;
  table-layout: fixed;
  font-variant-numeric: tabular-nums;
}

th, td { padding: 0; border: 0; background: none; text-align: center; vertical-align: middle }
tr, tr:hover { border: 0; background: none }

thead th { height: 1.6rem; border-radius: 6px; color: var(--muted-foreground); font-weight: 600 }
thead th:first-child { width: 9.5rem; text-align: start }
thead th.current { background: var(--ink); color: var(--paper) }

tbody th { color: var(--foreground); font-size: 0.92rem; font-weight: 600; line-height: 1.15; text-align: start }
tbody th small { display: block; color: var(--faint); font-size: 0.72rem; font-weight: 400 }

td { height: var(--cell-height); border-radius: 6px; font-size: 1rem }
.zero { color: var(--faint) }

.earlier th { color: var(--muted-foreground); font-size: 0.85rem; font-weight: 500 }
.earlier td { height: 1.6rem; font-size: 0.9rem }
.earlier tr:last-child > * { border-bottom: 1px dashed var(--faint); border-radius: 0 }

input, .figure {
  width: 100%;
  min-width: 0;
  height: var(--cell-height);
  min-height: 0;
  padding: 0;
  border-radius: 6px;
  font-size: 1rem;
  text-align: center;
  scroll-margin: 4rem;
}

input { background: var(--paper); box-shadow: none; color: var(--ink); font-weight: 650 }
input[aria-invalid="true"] { border-color: var(--mistake); color: var(--mistake) }

/* A correction goes under the struck-out figure if there's no room beside it, and each shrinks to
   the cell's width. */
.figure {
  --room: 100cqi;
  container-type: inline-size;
  position: relative;
  display: flex;
  flex-wrap: wrap;
  align-items: center;
  place-content: center;
  gap: 0;
  line-height: 1.2;
  background: var(--wash, var(--shade));
  cursor: pointer;
}

.figure:not(.zero, [data-mark="filled"]), .figure[data-mark="mistake"] { color: var(--mark); font-weight: 650 }
.figure :is(del, ins) { margin-inline: 0.175rem }
.figure del { color: var(--muted-foreground); font-size: 0.85rem; font-weight: 400 }
.figure ins { text-decoration: none }

/* A sign in the corner tells the marks apart without their colors. It stays above the digits, which
   can be as wide as the cell. */
.corner { position: absolute; inset: 0 4px auto auto; color: var(--mark); font-size: 0.68rem; line-height: 1 }
.figure[data-mark="carried"] .corner::after { content: "↳" }
.figure[data-mark="back_on_track"] .corner::after { content: "↺" }
.figure[data-mark="not_marked"] .corner::after { content: "?" }

.given .source, .source > * { outline: 2px dashed var(--ink); outline-offset: -2px }
.selected > * { outline: 2px solid var(--ink); outline-offset: 0 }

@media (max-width: 40rem) {
  /* The margins, the headings and the gaps between cells take 7.5rem. */
  .worksheet { --room: calc((100vw - 7.5rem) / 8); border-spacing: 2px }
  thead th:first-child { width: 4.1rem }
  tbody th, .earlier th { font-size: 0.75rem; white-space: normal }
  tbody th small { display: none }
  td, .figure { font-size: 0.9rem }
  .figure { flex-direction: column }
  .figure del { font-size: 0.7rem }

  /* It keeps its size while she types, since a phone zooms in on a field with small text. */
  input:not(:focus) { font-size: min(1rem, var(--room) / var(--length) / 0.62) }
}

@media (forced-colors: active) {
  thead th.current { background: CanvasText; color: Canvas; forced-color-adjust: none }
}
