.certain { background: var(--chart-1) }
.avoidable { background: light-dark(#b9c6e0, #44557f) }
.gap { background: repeating-linear-gradient(135deg, var(--destructive) 0 2px, var(--destructive-soft) 2px 5px) }
.minimum { background: var(--foreground) }

.track, .legend { print-color-adjust: exact; forced-color-adjust: none }
.track { position: relative; display: block; height: var(--bar-height, 1rem); border-radius: 3px; background: var(--secondary) }
.track > span { position: absolute; top: 0; bottom: 0; left: 0; border-radius: 3px }
.track > .minimum { margin-block: calc(-1 * var(--tick, 4px)); width: 2px; margin-left: -1px; box-shadow: 0 0 0 1px var(--background) }
.track:not(.short) > .gap { display: none }

.axis { position: relative; display: block; height: 1lh }
.axis > span { position: absolute; translate: -50% }

/* In a narrow chart the axis runs from edge to edge, so its end labels stay inside it. */
@container (width < 33.5rem) {
  .axis > span:first-child { translate: 0 }
  .axis > span:last-child { translate: -100% }
}

.legend { display: flex; flex-wrap: wrap; gap: .25rem 1.25rem; margin: 0; padding: 0; list-style: none; color: var(--muted-foreground); font-size: .8125rem }
.legend li { display: flex; align-items: center; gap: .4rem; margin: 0 }
.legend span { width: 1rem; height: .75rem; border-radius: 2px }
.legend .minimum { width: 2px; height: 1rem }
