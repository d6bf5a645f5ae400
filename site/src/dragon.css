.dragon { fill: none; stroke: var(--ink); stroke-width: 4; stroke-linejoin: round }
.pleat { fill: #e03a26 }
.shaded { fill: #a91f16 }
.gold { fill: #f6c23b }
.flame { fill: #f58b22 }
.mane { fill: #2f8f6b }
.white { fill: white }
.ink { fill: var(--ink) }
.dot { fill: var(--ink); stroke: var(--fresh-paper); stroke-width: 10; paint-order: stroke }
