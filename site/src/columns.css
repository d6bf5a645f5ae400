.story { columns: 13rem; column-gap: 1.4rem; hyphens: auto }
.story p + p:not(.lead) { text-indent: 1em }
.story h3 { margin: 0.7rem 0 0.3rem; font-size: 1.15rem; text-align: center }
.byline { margin: 0.5rem 0; padding: 0.2rem 0; border-block: 1px solid; font-size: 0.8rem; font-style: italic }
.lead::first-letter { float: left; padding: 0.08em 0.08em 0 0; font-size: 3em; font-weight: 700; line-height: 0.8 }

.key { display: grid; align-content: start; gap: 0.4rem }
.key svg { width: 100%; max-width: 15rem; fill: var(--ink); font: 700 13px var(--font-heading); text-anchor: middle }
.key b, footer b { font-family: var(--font-heading); text-transform: uppercase }
.key b { color: var(--red) }

footer {
  display: grid;
  grid-template-columns: repeat(auto-fit, minmax(10rem, 1fr));
  gap: 0.6rem 1.4rem;
  margin-top: 1.2rem;
  padding-top: 0.7rem;
  border-top: 4px double;
  font-size: 0.9rem;
}
