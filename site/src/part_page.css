.facts { display: flex; flex-wrap: wrap; align-items: center; gap: 0.5rem 1rem; margin-bottom: 0.6rem }
.facts h2 { display: flex; align-items: center; gap: 0.5rem; margin: 0; font-size: 1.5rem }
.facts hgroup { flex: 1 1 14rem }
.facts hgroup p { margin: 0; color: var(--muted-foreground); font-size: 0.875rem }
.facts h2 :global(svg) { width: 1.7rem; height: 1.7rem; color: var(--ink) }
.facts dl { display: flex; gap: 0.5rem; margin: 0 }
.facts dl div { padding: 0.3rem 0.85rem; border-radius: var(--radius); background: var(--shade) }
.facts dt { color: var(--muted-foreground); font-size: 0.75rem }
.facts dd { margin: 0; font-size: 1.1rem; font-weight: 650 }

.actions { display: flex; flex-wrap: wrap; align-items: center; gap: 0.6rem 1rem; margin-top: 0.9rem }
.actions p { font-size: 0.875rem }

/* "Next" is never where "Check" was, so that a double click can't skip the marks. */
.actions .end { margin-inline-start: auto }

.tally { display: flex; flex-wrap: wrap; gap: 0.4rem; margin: 0; padding: 0; list-style: none }
.tally li {
  margin: 0;
  padding: 0.2rem 0.7rem;
  border-radius: 1rem;
  background: var(--wash);
  color: var(--mark);
  font-size: 0.875rem;
  font-weight: 600;
}

@media (max-width: 40rem) {
  .facts dl { flex: 1 0 100% }
  .facts dl div { flex: 1; padding-inline: 0.6rem }
  .facts dl.four { display: grid; grid-template-columns: auto auto }
}
