h2 { margin: 0 0 .125rem }
.topic { --bar-height: .5rem; --tick: 3px }
p { display: flex; align-items: center; gap: .5rem; min-height: 1.5rem; margin: 0 0 .25rem }
.fewest { margin-inline-start: auto; font-variant-numeric: tabular-nums; white-space: nowrap }
.fewest span { font-weight: 400 }
