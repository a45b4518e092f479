.parts { --gap: 1.5rem }
.heading { display: flex; flex-wrap: wrap; align-items: center; gap: .25rem; margin-bottom: .5rem }
.heading > :first-child { flex: 1 1 10rem }
h2 { margin: 0; overflow-wrap: anywhere }
.spares { padding: 1rem; border-radius: var(--radius); background: var(--secondary) }

.questions { min-height: 3rem; margin: 0 }
.questions:not(:has(.question)) { border: 1px dashed var(--input); border-radius: var(--radius) }
.questions:not(:has(.question))::before { content: "No questions here"; display: block; padding: .75rem; color: var(--muted-foreground); text-align: center }
.fixed { display: grid; gap: .375rem; padding: 0; list-style: none }
.fixed li { margin: 0; padding: .5rem .75rem; border: 1px solid var(--border); border-radius: var(--radius); background: var(--card) }

.question { display: flex; flex: 1; align-items: center; gap: .75rem; min-width: 0 }
.question > div { flex: 1; min-width: 0; overflow-wrap: anywhere }
.question a { color: inherit; font-weight: 600; text-decoration: none }
.question a:hover { text-decoration: underline }
.question-number { min-width: 1rem; font: 600 1.125rem var(--font-serif); text-align: center }
.worth { white-space: nowrap }
