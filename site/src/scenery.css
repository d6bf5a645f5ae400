.scenery { stroke: var(--ink); stroke-width: 4; stroke-linejoin: round; stroke-linecap: round }
.centre-line { stroke: #fffbefb0; stroke-width: 12; stroke-dasharray: 160 140 }
.roof { fill: #c98f72 }
.slate { fill: #8d9299 }
.roof-shade { fill: #0002 }
.wood { fill: #b98a55 }
.brass { fill: #f6c23b }

text { stroke: none; font-family: var(--font-heading); font-weight: 700; text-anchor: middle; dominant-baseline: central }
.road-word { fill: #fffbefb0; font-size: 190px }
.shop { fill: white; font-size: 56px }
.van-name { font-size: 92px }
.slogan { font: italic 50px var(--font-sans) }
