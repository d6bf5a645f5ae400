.axes { font: 700 13px var(--font-heading) }
.axes > * { animation: ink-in 0.9s }
text { dominant-baseline: central }
.at-end { text-anchor: end }
.note { font: italic 14px var(--font-sans); text-anchor: middle }
.reading { fill: var(--faded-ink) }
.bib { fill: var(--red); text-anchor: middle }
.leader { stroke: var(--faded-ink); vector-effect: non-scaling-stroke }
.shouter { fill: var(--newsprint); font-size: 15px; text-anchor: middle; text-transform: uppercase }

@keyframes ink-in { 0%, 50% { opacity: 0 } }
