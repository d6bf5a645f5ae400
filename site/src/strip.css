.strip { position: fixed; inset: 0; width: 100vw; height: 100vh; max-width: none; margin: 0; fill: var(--ink); pointer-events: none }
polyline { fill: none; stroke: white; stroke-width: 18; stroke-linecap: square; stroke-linejoin: round }
.shadow { stroke: #0006; translate: 3px 5px }
