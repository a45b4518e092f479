.welcome { display: flex; flex-wrap: wrap; align-items: center; align-content: center; gap: 2rem 5rem; max-width: 66rem; min-height: 100dvh; margin-inline: auto; padding: 1.5rem }
.welcome > .stack { flex: 1 1 22rem; gap: 1.5rem }
h1 { font-size: clamp(2.25rem, 5vw, 3.5rem); line-height: 1.05 }
.pitch { color: var(--muted-foreground); font-size: 1.125rem }
.example { display: grid; grid-template-columns: 5rem 1fr 4.25rem; align-items: center; gap: .75rem; font-weight: 500 }
.example > :global(.badge) { justify-self: end }
