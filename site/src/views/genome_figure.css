svg { width: 100%; height: 36px }
path { stroke: #f3cdbb; stroke-width: 7; stroke-linecap: round }
circle { fill: white; stroke: var(--gene); stroke-width: 2 }
.silly { fill: var(--gene) }
