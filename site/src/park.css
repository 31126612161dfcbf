.park { --ground: var(--lawn); display: block; width: 100%; height: auto; user-select: none }
.name { fill: var(--ink); font-size: 16px; font-weight: 700; text-anchor: middle }
