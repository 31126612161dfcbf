.bone { height: auto; fill: #ffdf8a; stroke: var(--ink); stroke-width: 2.4; stroke-linejoin: round }
.missed { fill: none; stroke: currentColor; stroke-width: 1.6; stroke-dasharray: 4 4 }
