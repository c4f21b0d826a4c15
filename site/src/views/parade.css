.parade { display: block; width: 100%; height: 358px }
.track { fill: #eedfb4 }
.posts { stroke: var(--sheet); stroke-width: 7 }
.stripes { stroke: #f2998c; stroke-dasharray: 16 }
.sign { fill: var(--sheet); stroke: var(--ink); stroke-width: 2 }
text { fill: var(--ink); font: 700 18px var(--font-heading); text-anchor: middle }
.spotlight { fill: #fffbe0; opacity: 0; transition: opacity var(--step) }
.marcher { translate: var(--x) 0; transition: translate var(--step) linear, opacity var(--step) }

.halted .sign { fill: var(--gold) }
.halted .spotlight { opacity: 0.85 }
.halted .marcher:not(.at-gate) { opacity: 0.45 }

@media (max-width: 700px) {
  .parade { height: 260px }
}

@media (prefers-reduced-motion: reduce) {
  .marcher { transition: none }
}
