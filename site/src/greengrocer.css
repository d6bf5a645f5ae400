.stall { stroke: var(--ink); stroke-width: 3 }
.canvas { fill: var(--fresh-paper) }
.stripes { stroke: #2f8f6b; stroke-width: 127; stroke-dasharray: 50 }
.crate rect { fill: #d8b27a }
text { stroke: none; font: 700 50px var(--font-heading); text-anchor: middle; dominant-baseline: central }
