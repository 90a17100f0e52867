.diagram { display: block; width: 100%; max-width: 19rem; margin: 0.6rem auto 0 }
text { fill: currentColor; font-size: 13px; font-weight: 600; text-anchor: middle }

.part rect { fill: var(--shade); stroke: var(--rule); transition: fill 0.2s }
.part.lit { color: var(--paper) }
.part.lit rect { fill: var(--ink); stroke: var(--ink) }

.link { color: var(--muted-foreground) }
.link line { stroke: var(--faint); stroke-width: 1.25 }
.link circle { fill: var(--paper); stroke: var(--faint) }
.link.lit { color: var(--ink) }
.link.lit :is(line, circle) { stroke: var(--ink); stroke-width: 2 }

@media (max-width: 62rem) {
  .diagram { max-width: 14rem }
}
