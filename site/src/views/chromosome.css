svg { display: block; width: 100% }
.strand { fill: #ffe9dc; stroke: var(--ink); stroke-width: 1.6 }
.banding { stroke: #f3cdbb; stroke-width: 24; stroke-dasharray: 3 9 8 5 2 14 5 4 }
.locus { fill: var(--gene) }
.leader { fill: none; stroke: var(--gene); stroke-width: 2 }
.arc path { fill: none; stroke: #b9ab8c; stroke-width: 1.2 }
.arc rect { fill: var(--paper); stroke: #b9ab8c }
.arc text { fill: var(--ink); font-size: 12.5px; font-weight: 700; text-anchor: middle }

@media (max-width: 560px) {
  .arc :is(rect, text) { scale: 1.35 }
}
