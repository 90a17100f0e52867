.help { width: min(44rem, 100% - 1rem); max-width: none }
h2 { outline: none }
h3 { margin: 1rem 0 0.4rem; font-size: 1rem }

dl { display: grid; grid-template-columns: 7.5rem 1fr; align-items: baseline; gap: 0.4rem 1rem; margin: 0; font-size: 0.92rem }
dt { color: var(--foreground); font-weight: 600 }
dd { margin: 0 }
dt span { padding: 0.15rem 0.6rem; border-radius: 1rem; background: var(--wash, var(--shade)); color: var(--mark); white-space: nowrap }

footer { display: flex; justify-content: space-between; margin-top: 1.2rem }

@media (max-width: 40rem) {
  dl { grid-template-columns: 1fr; gap: 0.15rem }
  dd { margin-bottom: 0.4rem }
}
