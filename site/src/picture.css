.orders { display: flex; gap: 0; margin: 0; border: 2px solid var(--ink); box-shadow: none }

.orders :global([role="tab"]) {
  flex: auto;
  justify-content: center;
  margin: 0;
  padding: 0.35rem 0.3rem;
  border: 0;
  box-shadow: none;
  color: var(--ink);
  font-size: clamp(0.7rem, 2.8cqw, 1rem);
  font-weight: 700;
}
.orders :global([role="tab"] + [role="tab"]) { border-left: 1px solid var(--ink) }
.orders :global([role="tab"]:hover) { background: #211d1a1a }
.orders :global([role="tab"][aria-selected="true"]) { background: var(--ink); color: var(--newsprint) }

.panel { margin: 0; padding: 0 }

/* The switch's room is kept for it, so that a tick moves neither the chart nor the motions. */
.easel { display: grid; align-items: center; min-height: 2.25rem; margin-top: 0.3rem }
.easel p { font-size: 0.95rem; font-style: italic; line-height: 1.1; text-align: center }

/* Every caption gets the same room, so that the chart doesn't jump when it's sorted. */
figcaption { min-height: 2lh; margin: 0.45rem 0 0.2rem; color: inherit; font-size: 0.95rem }
figcaption b { color: var(--red); font-family: var(--font-heading); text-transform: uppercase }

@media (width <= 44rem) {
  figcaption { min-height: 3lh }
}
