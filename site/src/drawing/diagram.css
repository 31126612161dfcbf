svg { --ground: var(--paper); display: block; width: 100%; height: auto; user-select: none }
.rail { stroke: #d9a566; stroke-width: 8; stroke-linecap: round }
