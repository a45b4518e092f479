.paper-name { display: grid; gap: .125rem; margin: 0; padding: .5rem; line-height: 1.25; overflow-wrap: anywhere }
.paper-name strong { font: 600 1.125rem/1.25 var(--font-serif) }
