.sky { fill: #c9e9f2 }
.cloud { fill: #fff }
.tree { fill: #86bd8f }
.hill { fill: #a8d28c }
.lawn { fill: var(--ground) }
.tuft { fill: none; stroke: #93bd5f; stroke-width: 2.5; stroke-linecap: round }
.petals { fill: none; stroke: #fff; stroke-width: 4.4; stroke-linecap: round; stroke-dasharray: 0 1 }
.pollen { fill: #f4b830 }
.wood { fill: #d9a566; stroke: var(--ink); stroke-width: 2 }
.tag circle { fill: var(--leash); stroke: var(--ink); stroke-width: 2 }
.tag text { fill: var(--on-leash); font-size: 15px; font-weight: 800; text-anchor: middle }
