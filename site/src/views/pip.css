.pip { stroke-linecap: round; stroke-linejoin: round; pointer-events: none }
.limb { fill: none; stroke: light-dark(#3f4a5a, #9aa8bd); stroke-width: 3.8; transform-origin: 0 -13px }
.thought { font: 800 17px var(--font-sans); text-anchor: middle; fill: var(--foreground) }

@media (prefers-reduced-motion: no-preference) {
  .walking .front { animation: stride 0.22s infinite alternate ease-in-out }
  .walking .back { animation: stride 0.22s infinite alternate-reverse ease-in-out }
  .walking .body { animation: bob 0.11s infinite alternate }
}

@keyframes stride { from { rotate: -26deg } to { rotate: 26deg } }
@keyframes bob { to { translate: 0 -1.3px } }
