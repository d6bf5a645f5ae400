.axes { font-family: var(--font-heading); font-weight: 700 }
.axes > * { animation: ink-in 0.9s }
text { dominant-baseline: central }
.at-end { text-anchor: end }
.note { font-family: var(--font-sans); font-style: italic; font-weight: 400; text-anchor: middle }
.reading { fill: var(--faded-ink) }
.bib { fill: var(--red); text-anchor: middle }
.leader { stroke: var(--faded-ink); vector-effect: non-scaling-stroke }
.shouter { fill: var(--newsprint); text-anchor: middle; text-transform: uppercase }

@keyframes ink-in { 0%, 50% { opacity: 0 } }
