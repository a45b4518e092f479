.approval { display: flex; flex-wrap: wrap; align-items: center; gap: .75rem 1rem; padding: .875rem 1rem; border-radius: var(--radius); background: var(--selected); --tone: var(--primary-text) }
.approved { background: var(--success-soft); --tone: var(--success) }
.blocked { background: var(--warning-soft); --tone: var(--warning) }
.approval > div { flex: 1 1 14rem }
.approval > :global(svg) { flex: none; width: 1.5rem; height: 1.5rem; color: var(--tone) }
strong { color: var(--tone) }
p { margin: 0 }
