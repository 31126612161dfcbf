svg { --ground: var(--paper); display: block; width: 100%; height: auto; user-select: none }
.rail { stroke: #d9a566; stroke-width: 8; stroke-linecap: round }
.veil { fill: var(--paper); opacity: 0.55 }
.tick circle { fill: #2c7a43 }
.tick path { fill: none; stroke: #fff; stroke-width: 2.6; stroke-linecap: round; stroke-linejoin: round }
