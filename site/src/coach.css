.coach {
  display: grid;
  align-content: start;
  gap: 0.4rem;
  min-height: 9.3rem;
  margin-top: 0.7rem;
  padding: 0.75rem 1rem;
  border-radius: var(--radius);
  background: var(--wash, var(--ink-wash));
}

.coach > * { margin: 0 }
.coach h3 { font-size: 1rem }
.coach h3 span { color: var(--mark, var(--muted-foreground)) }
.coach p { max-width: 48rem; font-size: 0.95rem }

.working { display: flex; flex-wrap: wrap; align-items: center; gap: 0.3rem 0.45rem }
.sign { color: var(--muted-foreground); font-size: 1.1rem }
.term { display: grid; min-width: 3.6rem; padding: 0.2rem 0.6rem; border-radius: 8px; background: var(--paper); line-height: 1.25; text-align: center }
.term b { font-size: 1.05rem }
.term small { color: var(--muted-foreground); font-size: 0.72rem }
.term:last-child { box-shadow: inset 0 0 0 2px var(--mark, var(--ink)) }

.findings { display: flex; flex-wrap: wrap; gap: 0.4rem; margin: 0.7rem 0 0; padding: 0; list-style: none }
.findings li { margin: 0 }
.findings button { display: flex; flex-wrap: wrap; align-items: baseline; gap: 0 0.5rem; padding: 0.3rem 0.75rem; border: 1px solid var(--mistake); border-radius: 8px; text-align: start }
.findings button:hover { background: var(--mistake-wash) }
.findings b { color: var(--mistake) }

.alert { margin-top: 0.7rem }
