/* Any shallower than 23.5cqw, and even the wide shot would crop the action. */
#street { display: block; width: 100%; height: clamp(max(11rem, 23.5cqw), 50dvh, min(30rem, 72vw)); background: #cfc7b4 }
.crunch, .balloon path { stroke: var(--ink); stroke-width: 5; stroke-linejoin: round }
.crunch { fill: #ffe45c }
.balloon path { fill: white }
.balloon text { font-family: var(--font-heading); font-weight: 700; text-anchor: middle }
