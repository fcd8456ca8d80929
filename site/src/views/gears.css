.gears { --label-width: 3rem; --amount-width: 6.6rem }
.chart { max-width: 21rem; margin-inline: auto }
text { fill: var(--muted-foreground); font-size: 12px }

.axis { fill: none; stroke: #6b6380 }
.limit { stroke: var(--orange); stroke-dasharray: 4 4 }
.area { fill: #54305a; stroke: var(--card); stroke-width: 2 }
.climb { stroke: var(--gold); stroke-width: 3; stroke-linecap: round }
.gear text { fill: var(--gold); font-weight: 700 }
.leader { stroke: var(--gold) }
.unused path { opacity: 0.35 }
.unused text { fill: var(--muted-foreground); font-weight: 400 }
.unreached { color: var(--gold) }
