.start-chooser { flex: none; display: flex; align-items: center; gap: 0.6rem; padding: 0.3rem 1rem; border-bottom: 1px solid var(--rule) }
.start-chooser select { width: auto }

.map {
  --grid: light-dark(#8fb5c933, #8fb5c914);
  --adrift: light-dark(#6a4fb0, #c4b2f5);
  position: relative;
  flex: 1 1 auto;
  height: 21rem;
  min-height: 11rem;
  background:
    linear-gradient(var(--grid) 1px, transparent 1px) center / 44px 44px,
    linear-gradient(90deg, var(--grid) 1px, transparent 1px) center / 44px 44px,
    var(--meadow);
}

.map :global(.zoomable), .map :global(.zoomable-frame) { border: 0; border-radius: 0; background: none }

svg { overflow: visible; stroke-linecap: round; stroke-linejoin: round }
text { font: 700 11px var(--font-sans); text-anchor: middle; fill: var(--foreground) }
polyline { fill: none }

.tree { fill: var(--trail); stroke: var(--trail); stroke-width: 1.5; opacity: 0.16 }
.leg, .pin { cursor: pointer }
.verge { stroke: var(--paper); stroke-width: 9; opacity: 0.8 }
.verge.current, .leg:hover .verge { stroke: var(--earlier-bright); stroke-width: 13; opacity: 1 }
.trail { stroke: var(--trail); stroke-width: 3.5 }
.trail.unmeasured { stroke-dasharray: 7 8 }
.trail.adrift { stroke: var(--adrift); stroke-dasharray: 0.1 5.5 }
.corner { fill: var(--paper); stroke: var(--trail); stroke-width: 2 }
.start { fill: var(--trail); stroke: var(--paper); stroke-width: 2.5 }
.distance { font: italic 13px var(--font-heading); pointer-events: none }

.stalk { stroke: var(--ink); stroke-width: 1.2 }
.pin circle { fill: var(--pen); stroke: var(--paper); stroke-width: 2 }
.pin.selected circle { stroke: var(--ink) }
.expectation path { fill: none; stroke: var(--ink); stroke-width: 2.5 }
.expectation text { fill: var(--ink) }

.north, .key { position: absolute; color: var(--trail); pointer-events: none }
.north { top: 0.7rem; right: 0.9rem; font: 700 0.95rem/1 var(--font-heading); text-align: center }
.key { bottom: 0.45rem; left: 0.8rem; margin: 0; padding: 0; font-size: 0.72rem; list-style: none }
.key li { margin: 0 }
.key li::before { content: ""; display: inline-block; width: 1.5rem; margin-right: 0.4rem; border-top: 3px dashed; vertical-align: middle }
.key .adrift { color: var(--adrift) }
.key .adrift::before { border-top-style: dotted }
