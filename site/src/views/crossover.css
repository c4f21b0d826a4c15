.route { fill: none; stroke: var(--gold); stroke-width: 21; stroke-linecap: round; stroke-linejoin: round }
.strands, circle { fill: white; stroke: var(--ink); stroke-width: 2 }
.filled { fill: var(--ink) }
