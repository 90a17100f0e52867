h2 { margin-bottom: 0.2rem; font-size: 1rem }
p { font-size: 0.85rem }

ul { display: grid; gap: 0.45rem; margin: 0.7rem 0 0; padding: 0; list-style: none }
li { display: flex; align-items: center; gap: 0.65rem; margin: 0; line-height: 1.2 }
li div { display: grid; flex: 1 }
li b { font-weight: 600 }
li small { color: var(--muted-foreground); font-size: 0.78rem }
li button { margin-inline-end: -0.5rem; color: var(--ink) }

.pips { display: flex; gap: 3px }
.pips i { width: 0.6rem; height: 0.6rem; border: 1.5px solid var(--faint); border-radius: 50%; transition: background 0.4s }
.pips .earned { border-color: var(--ink); background: var(--ink) }
.mastered .earned { border-color: var(--right); background: var(--right) }
.mastered small { color: var(--right); font-weight: 600 }

@media (forced-colors: active) {
  .pips .earned { background: CanvasText }
}
