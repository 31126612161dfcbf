path { fill: none; stroke-linejoin: round }
.clearing { stroke: var(--ground); stroke-width: 19 }
.edge { stroke: var(--ink); stroke-width: 9.5 }
.strap { stroke: var(--leash); stroke-width: 6; stroke-linecap: round }
