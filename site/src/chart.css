svg { display: block; width: 100%; overflow: visible; fill: var(--ink) }

@media (prefers-reduced-motion: no-preference) {
  .dots path { transition: translate 0.8s cubic-bezier(0.6, 0, 0.25, 1) }
}
