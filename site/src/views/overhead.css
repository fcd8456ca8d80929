.overhead {
  flex: 1 1 10rem;
  min-height: 0;
  height: 10rem;
  mask-image: linear-gradient(transparent, black 20%, black 96%, transparent);
}

.road { stroke: var(--border); stroke-width: 6 }
.ring { fill: none; stroke: var(--gold) }
.ray { stroke: var(--gold); stroke-dasharray: 2 3 }
.heard { fill: none; stroke: var(--gold); stroke-width: 1.5 }
.car { fill: white }
.you { fill: var(--gold) }
text { fill: var(--gold); font-size: 12px; text-anchor: middle }
.caption { fill: var(--muted-foreground); font-size: 14px; stroke: var(--card); stroke-width: 4; paint-order: stroke }

@media (prefers-reduced-motion: reduce) {
  .ring { display: none }
}
