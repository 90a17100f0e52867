.page { max-width: 78rem; margin: 0 auto; padding: 1.1rem 1.5rem 3rem }

.masthead { display: flex; align-items: center; gap: 1rem; margin-bottom: 1rem }
.masthead h1 { font-size: 1.75rem; letter-spacing: -0.01em }
.masthead p { color: var(--muted-foreground) }

.work { min-width: 0; padding-top: 0.4rem }
.work :global([role="tablist"]) { margin-bottom: 0.9rem }

@media (max-width: 40rem) {
  .page { padding: 0.75rem 0.4rem 2rem }
  .masthead { padding-inline: 0.5rem }
  .masthead h1 { font-size: 1.35rem }
}
