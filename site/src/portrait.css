svg {
  display: block;
  width: 100%;
  border: 1px solid var(--ink);
  background: #ded4ba;
  fill: none;
  stroke: var(--ink);
  stroke-width: 2.2;
  stroke-linecap: round;
  stroke-linejoin: round;
}
.skin { fill: var(--fresh-paper) }
.solid { fill: var(--ink) }
.slab { fill: var(--red) }
