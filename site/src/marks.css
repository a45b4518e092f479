.topic-name { display: inline-flex; align-items: baseline; gap: .45em; overflow-wrap: anywhere }
.topic-name::before { content: ""; flex: none; width: .65em; height: .65em; border-radius: .2em; background: var(--topic) }
.group::before { border-radius: 50%; box-shadow: inset 0 0 0 1.5px var(--muted-foreground) }

/* One for each of `color_count`, in marks.stet. */
.topic-0 { --topic: var(--chart-1) }
.topic-1 { --topic: var(--chart-2) }
.topic-2 { --topic: var(--chart-3) }
.topic-3 { --topic: var(--chart-4) }
.topic-4 { --topic: var(--chart-5) }
.topic-5 { --topic: var(--chart-6) }
.topic-6 { --topic: var(--chart-7) }
.topic-7 { --topic: var(--chart-8) }

.shares { display: flex; flex-wrap: wrap; gap: 0 .875rem; color: var(--muted-foreground); font-size: .8125rem; font-weight: 400 }

.split-bar { display: flex; gap: 2px; height: .625rem; border-radius: 3px; overflow: hidden; background: var(--secondary) }
.split-bar > span { background: var(--topic) }
