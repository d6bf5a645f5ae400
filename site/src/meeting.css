.meeting { display: grid; grid-template-columns: repeat(auto-fit, minmax(min(16rem, 100%), 1fr)); align-items: start; gap: 0.5rem 1rem }
header p { margin-top: 0.3rem }

.motion {
  display: grid;
  grid-template: "tick name" "tick effect" "tick cost" / auto minmax(0, 1fr);
  align-items: start;
  gap: 0 0.45rem;
  width: auto;
  margin: 0;
  padding: 0.3rem 0;
  border-top: 1px solid;
  font-size: 0.9rem;
  font-weight: 400;
  line-height: 1.2;
  user-select: none;
}
.motion:has(:disabled) { color: var(--faded-ink); opacity: 1 }
.motion input { grid-area: tick; margin: 0.1rem 0 0; border-color: var(--ink) }
.motion b { grid-area: name; font: 700 1rem/1.2 var(--font-heading) }
.effect { grid-area: effect }
.cost { grid-area: cost; font-family: var(--font-heading); font-weight: 700 }
.shortfall { float: right; color: var(--red) }

.minutes { display: grid; gap: 0.3rem; padding: 0.5rem; border: 1px solid; background: var(--fresh-paper); font-size: 0.9rem; line-height: 1.2 }
.minutes h3 { color: var(--red); font-size: 1.2rem }
.minutes b { display: block; font: 700 1.15rem var(--font-heading) }
.rosette, .treasurer { min-height: 3rem; padding-top: 0.3rem; border-top: 1px solid var(--ink) }
.treasurer { font-style: italic }
.rosette { display: flex; align-items: center; gap: 0.2rem; color: var(--red); font-family: var(--font-heading); font-weight: 700 }
.rosette :global(svg) { flex: none; width: 2.5rem; height: 2.5rem }
