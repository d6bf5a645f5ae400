/* --shown rises from 0% once the row has been seen to leave the page. */
.replay {
  width: min(80rem, 96vw);
  max-width: none;
  max-height: 96dvh;
  padding: clamp(0.6rem, 1.5vw, 1.1rem);
  border: 0;
  background: rgb(255 251 239 / var(--shown));
  color: var(--ink);
  box-shadow: none;
  animation: none;
  transition: none;
}
.replay[open] { display: grid; gap: 0.7rem }
.replay > * { margin: 0; opacity: var(--shown) }
.replay::backdrop { background: #211d1a99; opacity: var(--shown); backdrop-filter: none; animation: none; transition: none }

header { display: flex; flex-wrap: wrap; align-items: center; justify-content: space-between; gap: 0.3rem 1rem }
header h2 { flex: none; margin: 0; font-size: 2.1rem }
header p { flex: 1; font-style: italic }
.frame { container-type: inline-size; border: 2px solid var(--ink) }

.controls { display: flex; flex-wrap: wrap; align-items: center; gap: 0.5rem 1rem }
.controls button { width: 6.5rem }
.controls input { flex: 1 1 9rem; width: auto; min-width: 0 }
.controls p { flex: 0 1 28rem; font-size: 1.1rem; font-style: italic }

dl { display: flex; flex-wrap: wrap; gap: 0.4rem 1.2rem; padding-top: 0.5rem; border-top: 4px double }
dl div { flex: auto }
dt { color: var(--faded-ink); font-size: 0.85rem }
dd { margin: 0; font: 700 clamp(1rem, 2vw, 1.35rem) var(--font-heading) }

/* With a switch, the header keeps to the same lines for both films, so that the switch stays put. */
header:has(.films) { display: grid; grid-template: "title close" "facts films" / 1fr auto }
header:has(.films) h2 { grid-area: title; font-size: min(2.1rem, 5.6vw) }
header:has(.films) > button { grid-area: close; justify-self: end }
header:has(.films) p { grid-area: facts }
.films { grid-area: films }

@media (max-width: 44rem) {
  header:has(.films) { grid-template-areas: "title close" "facts facts" "films films"; column-gap: 0.3rem }
  header p { flex-basis: 100%; order: 1 }
  .controls p { min-height: 2lh }
}
