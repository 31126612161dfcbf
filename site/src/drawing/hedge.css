.shade { fill: rgb(50 80 20 / 0.16) }
.crown { fill: #4c9650 }
.body { fill: #387f46 }
.skirt { fill: #2a663b }
.leaf-0 { fill: #6fb560 }
.leaf-1 { fill: #4f9b52 }
.leaf-2 { fill: #235a35 }
.sign { fill: var(--ink); font: italic 16px var(--font-heading); text-anchor: middle }
.sign rect { fill: #f7e3b9; stroke: var(--ink); stroke-width: 2 }
.count { font-size: 25px; font-style: normal; font-weight: 700 }
