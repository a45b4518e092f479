strong { font: 600 1.125rem/1.25 var(--font-serif) }
.paper-name { margin: 0; padding: .5rem; overflow-wrap: anywhere }
.paper-name > * { display: block; margin-bottom: .25rem }
.short-name { flex: 1; min-width: 0; overflow: hidden; text-overflow: ellipsis; white-space: nowrap }
