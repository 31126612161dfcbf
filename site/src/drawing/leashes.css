path { fill: none; stroke-linejoin: round }
.clearing { stroke: var(--ground); stroke-width: calc(19 * var(--thickness)) }
.edge { stroke: var(--ink); stroke-width: calc(9.5 * var(--thickness)) }
.strap { stroke: var(--leash); stroke-width: calc(6 * var(--thickness)); stroke-linecap: round }
