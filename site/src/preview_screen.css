.exam-sheet { padding: clamp(1rem, 4vw, 2.5rem); border: 1px solid var(--border); background: var(--card); box-shadow: 0 2px 12px #0000000f; font: 1.0625rem/1.6 var(--font-serif); overflow-wrap: anywhere }
.masthead { text-align: center }
.masthead p { margin-inline: auto }
.masthead h2 { margin: 0; font: 600 1.75rem/1.3 var(--font-serif) }
.stamp { margin-bottom: .5rem; color: var(--destructive); font: 600 .75rem var(--font-sans); letter-spacing: .1em; text-transform: uppercase }
.rubric { display: flex; flex-wrap: wrap; justify-content: space-between; align-items: baseline; gap: 0 1rem; margin-top: 2rem; border-bottom: 1px solid var(--foreground); break-after: avoid }
.rubric h3 { margin: 0; font: 600 1.25rem/1.6 var(--font-serif) }
.item { margin-top: 1rem; break-inside: avoid }
.item label { display: flex; align-items: center; gap: .625rem; width: 100%; color: inherit; font: inherit }
.item label span { margin-inline-start: auto; white-space: nowrap }
.item .wording, .for-team { margin: .125rem 0 0; padding-inline-start: 1.625rem }
.for-team { font-family: var(--font-sans) }

.tally { --gap: .5rem }
.topic { display: flex; align-items: center; padding-top: .5rem; border-top: 1px solid var(--border) }
.topic > div { display: grid; flex: 1 }
.topic small { padding-inline-start: 1rem }
.topic strong { margin-inline: .5rem; font-size: 1.0625rem; font-variant-numeric: tabular-nums }
.topic button { color: var(--primary-text) }

@media print {
  .exam-sheet { padding: 0; border: 0; box-shadow: none }
}
