.roadside { height: 100%; min-height: 13rem }

.clouds { stroke: #ffc9a3; stroke-width: 7; stroke-linecap: round; opacity: 0.25 }
.wall-posts { stroke: #40244d; stroke-width: 30; stroke-dasharray: 10 140 }
.lane { stroke: #6b5a78; stroke-width: 2; stroke-dasharray: 70 110 }
.start-line { stroke: var(--foreground); stroke-width: 12; stroke-dasharray: 6 6 }
.listener { fill: #0d0b15; stroke: var(--orange) }

.marker path { stroke: #1b1628; stroke-width: 4 }
.marker rect { fill: var(--foreground) }
.marker text { fill: var(--background); font-size: 13px; font-weight: 700; text-anchor: middle }
