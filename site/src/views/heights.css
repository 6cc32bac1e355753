svg, p { flex: none; border-top: 1px solid var(--rule) }
svg { display: block; width: 100%; max-height: 8rem }
p { margin: 0; padding: 0.7rem 1rem; font-size: 0.82rem; color: var(--muted-foreground) }

polygon { fill: var(--meadow) }
polyline { fill: none; stroke: var(--trail); stroke-width: 2; stroke-linejoin: round }
circle { fill: var(--trail) }
text { font-size: 11px; text-anchor: end; fill: var(--muted-foreground) }
.level { stroke: var(--rule); stroke-dasharray: 2 3 }
.here { stroke: #dd4a3a; stroke-width: 1.5 }
