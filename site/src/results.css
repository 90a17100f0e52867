.headline { display: flex; flex-wrap: wrap; align-items: center; gap: 0.6rem 1.5rem }
.headline hgroup { flex: 1 1 20rem }
.headline h2 { outline: none; font-size: 1.5rem }
.headline p { color: var(--muted-foreground) }
.choices { display: flex; flex-wrap: wrap; gap: 0.5rem }

section { display: grid; grid-template-columns: minmax(0, 1fr); gap: 0.2rem; margin-top: 1.3rem; --row-background: var(--paper) }
section :is(h3, p) { margin: 0 }
section h3 { font-size: 1.05rem }
