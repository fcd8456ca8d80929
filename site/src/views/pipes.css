.sketch { max-width: 21rem; margin-inline: auto; overflow: visible }

circle, .tailpipe, .funnel { fill: var(--side) }
text { fill: var(--background); font-size: 13px; font-weight: 700; text-anchor: middle; dominant-baseline: central }

.casing, .header, .pulse { fill: none; stroke-linecap: round; stroke-linejoin: round }
.casing { stroke: var(--card); stroke-width: 9 }
.header { stroke: var(--side); stroke-width: 5.5 }
.muffler { fill: var(--accent); stroke: var(--side); stroke-width: 2 }

/* While there's sound, the pulses run in their firing order, slowed to 2 ms a degree. */
@media (prefers-reduced-motion: no-preference) {
  .running .pulse { stroke: white; stroke-width: 5.5; stroke-dasharray: 6 294; animation: travel 1440ms linear infinite }
}

@keyframes travel {
  to { stroke-dashoffset: -300 }
}
