.paper {
  container-type: inline-size;
  max-width: 82rem;
  margin: 0 auto;
  padding: 0.9rem clamp(0.7rem, 2.2vw, 2rem) 2rem;
  background: var(--newsprint);
  color: var(--ink);
  box-shadow: inset 0 0 5rem #b79c5c33, 0 0 2rem #0008;
}

.masthead { display: grid; grid-template-columns: 10rem 1fr 10rem; align-items: center; gap: 0.5rem }
.title { font-size: 4.6cqw; font-weight: 700; font-variant: small-caps; line-height: 1; text-align: center }
.ear { padding: 0.25rem 0.5rem; border: 1px solid; font-size: 0.75rem; line-height: 1.2; text-align: center }
.ear b { display: block; color: var(--red); letter-spacing: 0.1em; text-transform: uppercase }

.dateline {
  grid-column: 1 / -1;
  display: grid;
  grid-template-columns: 1fr auto 1fr;
  padding: 0.15rem 0;
  border-top: 4px double;
  border-bottom: 1px solid;
  font-size: 0.72rem;
  letter-spacing: 0.1em;
  text-transform: uppercase;
}
.dateline span:last-child { text-align: right }

main {
  display: grid;
  grid-template: "splash splash splash" "story picture inquiry" / 2.1fr minmax(0, 7.5fr) 2.8fr;
  gap: 0.8rem 1.1rem;
}

.splash { grid-area: splash; display: block; padding: 0.4rem 0 0.6rem; border-bottom: 1px solid; text-align: center }
.splash h1 { font-size: 8.8cqw; letter-spacing: -0.025em; line-height: 0.95 }
.splash p { margin: 0.2em 0 0; text-wrap: balance; color: inherit; font-size: clamp(1rem, 1.9cqw, 1.5rem); font-style: italic }
.picture { grid-area: picture }
.inquiry { grid-area: inquiry; display: grid; align-content: start; gap: 1rem }
.report { grid-area: story }
.committee { grid-area: committee }

@media (width > 68rem) {
  .report, .committee { padding-right: 1rem; border-right: 1px solid }
  .inquiry { padding-left: 1rem; border-left: 1px solid }

  /* The committee takes the story's column, so that the motions are beside the chart. */
  .has-committee { grid-template-areas: "splash splash splash" "committee picture inquiry" "story story story" }
  .has-committee .report { padding: 0.8rem 0 0; border-top: 1px solid; border-right: 0 }
}

@media (width <= 68rem) {
  main { grid-template: "splash" "picture" "inquiry" "story" / minmax(0, 1fr) }
  .has-committee { grid-template-areas: "splash" "picture" "inquiry" "committee" "story" }
  .inquiry { grid-template-columns: repeat(auto-fit, minmax(16rem, 1fr)); align-items: start }
}

@media (width <= 44rem) {
  .masthead { grid-template-columns: 1fr }
  .title { font-size: 7.4cqw }
  .ear, .dateline span:first-child { display: none }
  .dateline { grid-template-columns: auto auto }
}
