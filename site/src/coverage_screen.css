.chart { container-type: inline-size; display: grid; grid-template-columns: 1.5rem minmax(0, 1fr) }
.tick { display: grid; grid-column: 1; place-content: center start; width: 100% }
.ticks { grid-column: 1 / -1; min-height: 2rem; margin: .25rem 0 0 }
.line { display: grid; grid-column: 2; grid-template-columns: 9.5rem 1fr 2.75rem 2.25rem 5.75rem; align-items: center; gap: .5rem; width: 100%; height: auto; padding: .625rem .75rem; border-radius: var(--radius); text-align: start; white-space: normal }
button.line:hover { background: var(--muted) }
button.line[aria-pressed=true] { background: var(--selected); color: inherit }
.captions { padding-block: 0 .25rem; color: var(--muted-foreground); font-size: .75rem }
.groups { margin-top: 1rem }
.groups h2 { margin: 0; font: inherit }
.named { grid-column: 1 / -1 }
.label { display: grid; font-weight: 500 }
.label small { padding-inline-start: 1rem; font-weight: 400 }
.bar { padding-inline-end: .5rem }
.figure, .outcome { justify-self: end; font-variant-numeric: tabular-nums }
.fewest, .most { font-size: 1.0625rem }
.steps { display: grid; gap: .5rem; margin: 0; padding-inline-start: 1.25rem; list-style: decimal }

/* The dodge follows the chart. With room for it at the side, the swaps move up under the chart. */
@media screen and (width >= 70rem) {
  .coverage { grid-template-rows: auto 1fr }
  .coverage > aside { grid-area: 1 / 2 / span 2 }
}

/* With no room beside the name, each bar gets a line of its own. */
@container (width < 33.5rem) {
  .line { grid-template-columns: 1fr 2.75rem 2.25rem 5.75rem; padding-inline: .25rem }
  .bar { grid-area: 2 / 1 / auto / -1; padding: 0 }
  .captions:not(.groups) .bar { display: none }
}
