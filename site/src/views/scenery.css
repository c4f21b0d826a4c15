.scenery { position: absolute; inset: 0; z-index: -1; width: 100%; height: var(--horizon) }
.sky { fill: #d9eff5 }
.sun { fill: #fff4c4 }
.cloud { fill: white; opacity: 0.85 }
.far-hills { fill: #bfe0cf }
.tree { fill: #9ccbb3 }
.near-hills { fill: #b1d8a8 }
.lawn { fill: var(--grass) }
.string { fill: none; stroke: #8d99a0 }
.flag-0 { fill: #f2998c }
.flag-1 { fill: #fffdf7 }
.flag-2 { fill: #f7d374 }
