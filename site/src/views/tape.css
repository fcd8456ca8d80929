.tape { position: relative; overflow: hidden; border-radius: 0.5rem; background: var(--background) }
.tape:has(:focus-visible) { outline: 2px solid var(--gold) }
svg { height: 7rem }

.loudness { fill: #54305a }
.pitch { fill: none; vector-effect: non-scaling-stroke; stroke-linejoin: round }
.in-car { stroke: var(--muted-foreground); stroke-dasharray: 3 3 }
.at-ear { stroke: var(--gold); stroke-width: 2 }

.mark, .playhead { position: absolute; inset-block: 0 }
.mark { padding: 0.1rem 0.3rem; border-left: 1px solid #fff2; color: var(--muted-foreground); font-size: 0.75rem }
.passing { display: flex; align-items: end; border-color: #ffd27d80; color: var(--gold) }
.playhead { width: 2px; background: white }

input { position: absolute; inset: 0 -8px; width: auto; max-width: none; height: 100%; margin: 0; opacity: 0; cursor: ew-resize }

.key { display: flex; flex-wrap: wrap; gap: 0 1.25rem; margin: -0.25rem 0 0; color: var(--muted-foreground); font-size: 0.75rem }
.as-heard { color: var(--gold) }
