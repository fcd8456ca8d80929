.scaled { display: grid; grid-template-columns: 2.6rem minmax(0, 1fr) }
.scale { position: relative; color: var(--muted-foreground); font-size: 0.7rem; font-variant-numeric: tabular-nums; line-height: 1 }
.scale span { position: absolute; right: 0.35rem; translate: 0 -50% }
.scale small { position: absolute; top: 50%; left: -0.3rem; font-size: inherit; writing-mode: vertical-rl; translate: 0 -50%; rotate: 180deg }

.tape { position: relative; overflow: hidden; border-radius: 0.5rem; background: var(--background) }
.tape:has(:focus-visible) { outline: 2px solid var(--gold) }
svg { height: 9rem }

.loudness { fill: #54305a }
.rule { stroke: #fff2; vector-effect: non-scaling-stroke }
.pitch { fill: none; vector-effect: non-scaling-stroke; stroke-linejoin: round }
.in-car { stroke: var(--muted-foreground); stroke-dasharray: 3 3 }
.at-ear { stroke: var(--gold); stroke-width: 2 }

.mark, .playhead { position: absolute; inset-block: 0 }
.mark { top: 1.2rem; padding: 0.1rem 0.3rem; border-left: 1px solid #fff2; font-size: 0.75rem }
.passing { display: flex; align-items: end; border-color: #ffd27d80; color: var(--gold) }
.playhead { width: 2px; background: white; pointer-events: none }

.numbers { position: absolute; inset: 0.1rem 0 auto; container-type: inline-size; color: var(--muted-foreground); font-size: 0.75rem; --room: 1em }
.numbers, .earlier { display: flex }
.earlier { flex: none; min-width: min(var(--mark) - var(--room) / 2, 100cqw - var(--numbers-left) * var(--room) - 0.2rem) }
.shift { flex: none; width: var(--room); text-align: center }

.unseen { position: absolute; inset: 0 -8px; width: auto; max-width: none; height: 100%; margin: 0; opacity: 0; cursor: ew-resize }

.key { display: flex; flex-wrap: wrap; gap: 0 1.25rem; margin: -0.25rem 0 0; color: var(--muted-foreground); font-size: 0.75rem }
.as-heard { color: var(--gold) }
