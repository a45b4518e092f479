.paper-cards { display: grid; grid-template-columns: repeat(auto-fill, minmax(min(19rem, 100%), 1fr)); gap: 1rem; padding: 0; list-style: none }
.paper-card { position: relative; display: grid; gap: 1rem; align-content: space-between; margin: 0; overflow-wrap: anywhere }
.paper-card:hover { border-color: var(--ring) }
.paper-card a { color: inherit; text-decoration: none }
.paper-card a::after { content: ""; position: absolute; inset: 0 }
.offer { background: var(--selected) }
.offer p { flex: 1 1 14rem; margin: 0 }
