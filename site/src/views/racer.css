.gleam, .exhaust, .scarf, .windscreen, .spokes { fill: none; stroke-linecap: round }

.shadow { fill: #0d0b15; opacity: 0.6 }
.body { fill: #efe3cc }
.gleam { stroke: white; stroke-width: 3 }
.roundel { fill: #d9452e }
text { fill: white; font-size: 17px; font-weight: 700; text-anchor: middle }

.trumpet, .puff { fill: var(--side) }
.trumpet { stroke: #1b1628; stroke-width: 0.8 }
.exhaust { stroke: #b85a2b; stroke-width: 5.5 }
.flame { fill: var(--gold) }

.coat { fill: #241a30 }
.face { fill: #e9b48c }
.scarf { stroke: #d9452e; stroke-width: 6 }
.windscreen { stroke: #cfeeea; stroke-width: 3 }

.tire { fill: #332b44; stroke: #0d0b15; stroke-width: 10 }
.spokes { stroke: #cbbfb0; stroke-width: 1.2 }
