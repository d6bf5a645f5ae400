svg { display: block; width: 100%; overflow: visible; fill: var(--ink) }

@media (prefers-reduced-motion: no-preference) {
  .dots path, .accused circle { transition: translate 0.8s cubic-bezier(0.6, 0, 0.25, 1) }
}

.red-plate { position: absolute; inset: 0; fill: var(--red); pointer-events: none; will-change: transform }
.ribbon { fill: var(--fresh-paper); opacity: 0.92 }
#ring { fill: none; stroke: var(--red); stroke-width: 2; scroll-margin: 2rem }
.dots .peeled { visibility: hidden }
