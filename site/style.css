@import "stet/look";

@palette { color: #c22a1c; gray: warm; buttons: ink }

/* The paper is printed in black and one red. Each view's own rules are in the sheet beside it. */
:root {
  --newsprint: #f3ecda;
  --fresh-paper: #fffbef;
  --ink: #211d1a;
  --faded-ink: #5f574c;
  --red: #c22a1c;
  --radius: 0px;
  --font-sans: Georgia, "Liberation Serif", "Times New Roman", serif;
  --font-heading: "Arial Narrow", "Liberation Sans Narrow", "Avenir Next Condensed",
    "Roboto Condensed", sans-serif-condensed, sans-serif;
}

/* A high-contrast theme repaints the paper, but not an SVG's inks or the chosen tab's. Pictures with a
   background of their own, such as the portraits and the street, keep theirs. */
@media (forced-colors: active) {
  .plate, .key svg, .orders { --ink: CanvasText; --faded-ink: CanvasText; --newsprint: Canvas; --fresh-paper: Canvas }
}

@media (forced-colors: active) and (prefers-color-scheme: dark) {
  .plate { --red: #ff6b5e }
}

body { background: #3d3631; color: var(--ink); font-size: 1rem; line-height: 1.35 }
h1, h2, h3, p, figure, blockquote { margin: 0 }
h1, h2, h3 { font-family: var(--font-heading); font-weight: 700; line-height: 1; text-transform: uppercase }
h2 { font-size: 1.55rem }
button:not([role="option"]) { font-family: var(--font-heading); font-weight: 700; text-transform: uppercase }
button:not(.primary, [role]) { border: 1px solid var(--ink); background: none }
button:not(.primary, [role]):hover { background: #211d1a1a }

#interview {
  padding: 0.6rem;
  border: 2px solid var(--ink);
  background: var(--fresh-paper);
  color: var(--ink);
  box-shadow: 5px 5px 0 #211d1a59;
  animation: none;
  transition: none;
}

/* With too little room on either side of its dot, the panel would shrink and let its words spill out.
   Instead it keeps its height, 5 pixels clear of the window's edges, and covers the dot. */
#interview { max-height: calc(100dvh - 10px) !important; overflow-y: auto }
#interview[data-side="bottom"] { translate: 0 min(0px, var(--available-height) - 100%) }
