.paper-cards { display: grid; grid-template-columns: repeat(auto-fill, minmax(min(19rem, 100%), 1fr)); gap: 1rem; padding: 0; list-style: none }
.paper-card { position: relative; display: grid; gap: 1rem; grid-template-rows: auto 1fr; margin: 0; overflow-wrap: anywhere }
.paper-card:hover { border-color: var(--ring) }
.paper-card a { color: inherit; text-decoration: none }
.paper-card a::after { content: ""; position: absolute; inset: 0 }
.offer { background: var(--selected) }
.offer p { flex: 1 1 14rem; max-width: none; margin: 0; overflow-wrap: anywhere }
.bars { display: grid; gap: .625rem; align-content: start; pointer-events: none; --bar-height: .375rem; --tick: 2px }
