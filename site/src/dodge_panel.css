.dodge { --gap: .875rem }
.title { flex-wrap: nowrap; --gap: .125rem }
h2 { flex: 1; margin: 0; overflow-wrap: anywhere; scroll-margin-block: 5rem 60vh }
h3 { display: flex; justify-content: space-between; margin: 0 0 .25rem; font: 600 .8125rem/1.5 var(--font-sans) }
h3 small { font-size: inherit; font-weight: 400 }
ul { display: grid; gap: 2px; margin: 0 -.5rem; padding: 0; list-style: none }
li { display: flex; align-items: center; gap: .5rem; margin: 0; padding: .1875rem .5rem; border-radius: 4px; color: var(--muted-foreground) }
li :global(svg) { flex: none; width: 1rem; height: 1rem; opacity: .5 }
li a { flex: 1; color: inherit; text-decoration: none; overflow-wrap: anywhere }
li a:hover { text-decoration: underline }
.picked { background: var(--selected); color: var(--foreground); font-weight: 500 }
.picked :global(svg) { color: var(--primary-text); opacity: 1 }
.sum { display: flex; justify-content: space-between; padding-top: .625rem; border-top: 3px double var(--border); font-weight: 600 }
