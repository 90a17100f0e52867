.page { max-width: 78rem; margin: 0 auto; padding: 1.1rem 1.5rem 3rem }

.masthead { display: flex; flex-wrap: wrap; align-items: center; justify-content: space-between; gap: 0.5rem 1rem; margin-bottom: 1rem }
.masthead h1 { font-size: 1.75rem; letter-spacing: -0.01em }
.masthead hgroup { flex-grow: 1 }
.masthead hgroup p { color: var(--muted-foreground) }
.level { margin: 0; padding: 0.2rem 0.75rem; border-radius: 1rem; background: var(--ink-wash); color: var(--ink); font-weight: 650 }

.desk {
  display: grid;
  grid-template: "product work" auto "skills work" 1fr / 19rem minmax(0, 1fr);
  align-items: start;
  gap: 1rem;
}

.product { grid-area: product }
.product h2 { margin-bottom: 0.2rem; font-size: 1rem }
.stress { color: var(--muted-foreground); font-size: 0.85rem }
.skills { grid-area: skills }

.work { grid-area: work; padding-top: 0.4rem }
.work :global([role="tablist"]) { margin-bottom: 0.9rem }

/* The look pulls a button's icon into its padding, and a tab has none. */
.work :global([role="tab"] svg) { margin-inline-start: 0 }

@media (max-width: 62rem) {
  .desk { grid-template: "product" "work" "skills" / minmax(0, 1fr) }
}

@media (max-width: 40rem) {
  .page { padding: 0.75rem 0.4rem 2rem }
  .masthead { padding-inline: 0.5rem }
  .masthead h1 { font-size: 1.35rem }
  .work :global([role="tab"] svg) { display: none }
}
