.dial { max-width: 21rem; margin-inline: auto; touch-action: none }
text { text-anchor: middle; dominant-baseline: central }

.ring { fill: none; stroke: var(--background); stroke-width: 38 }
.tick { stroke: #6b6380 }
.scale { fill: var(--muted-foreground); font-size: 11px }
.spoke { stroke: var(--side); stroke-width: 2; stroke-linecap: round; opacity: 0.6; pointer-events: none }

.knob { cursor: grab }
.knob:active { cursor: grabbing }
.knob circle { fill: var(--side); stroke: var(--background); stroke-width: 2 }
.knob:hover circle { stroke: white }
.knob text { fill: var(--background); font-size: 15px; font-weight: 700 }
