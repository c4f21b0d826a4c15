.portrait { display: block; overflow: visible; pointer-events: none }

.walker { color: var(--ink); stroke-linecap: round; stroke-linejoin: round; --lag: 0 }
.coat-0 { --coat: #ffb3a1 }
.coat-1 { --coat: #fff3dc }
.coat-2 { --coat: #ffc9d6 }
.coat-3 { --coat: #ffd59a }
.coat-4 { --coat: #ffe0d1 }

.far { color: #73697f; --lag: 0.5 }
.shadow { fill: #27451c; opacity: 0.18 }
.solid { fill: currentColor }
.limb { fill: none; stroke: currentColor; stroke-width: 4 }
.sock { stroke: white; stroke-width: 5.5; stroke-dasharray: 3 2.5; stroke-linecap: butt }
.coat, .beak, .eye, .wing { stroke: currentColor; stroke-width: 2.2 }
.coat { fill: var(--coat) }
.beak { fill: var(--gold) }
.eye { fill: white; stroke-width: 1.5 }
.wing { fill: rgb(160 60 40 / 0.14) }
.mark { fill: none; stroke: var(--gene); stroke-width: 3 }
.dust { fill: white; stroke: var(--gene); stroke-width: 2.2 }

/* Each move has a pose too, so that a walk can be told when nothing is moving. */
.strides { --pace: 1.5s }
.strides .hips { translate: 0 -100px }
.strides .thigh { rotate: -80deg }
.strides .thigh.far { rotate: 4deg }
.shuffles { --pace: 0.28s }
.shuffles .hips { translate: 0 -82px }
.shuffles .thigh { rotate: -48deg }
.shuffles .thigh.far { rotate: -34deg }
.shuffles .shin { rotate: 72deg }
.hops .jump { translate: 0 -40px }
.swivels .twirl { scale: -1 1 }
.bows .dip { rotate: 62deg }
.bows .hat { translate: 3px -9px }

@media (prefers-reduced-motion: no-preference) {
  .strides .thigh { animation: kick var(--pace) }
  .strides .shin { animation: flick var(--pace) }
  .strides .hips { animation: lope calc(var(--pace) / 2) }
  .shuffles .thigh { animation: scuff var(--pace) }
  .dust { animation: puff 0.56s }
  .hops .jump { animation: jump 0.75s }
  .hops .shadow { animation: shrink 0.75s }
  .spring { animation: spring 0.75s }
  .swivels .twirl { animation: twirl 1.3s }
  .bows .dip { animation: dip 1.5s }
  .bows .hat { animation: doff 1.5s }

  .walker.walker :is(g, path, ellipse) {
    animation-iteration-count: infinite;
    animation-timing-function: ease-in-out;
    animation-delay: calc(var(--head-start) - var(--lag) * var(--pace));
  }
}

:global(main.still) .walker * { animation-name: none }

@keyframes kick {
  0%, 100% { rotate: 26deg }
  28%, 34% { rotate: -98deg }
  50% { rotate: -26deg; animation-timing-function: linear }
}
@keyframes flick { 0%, 31%, 100% { rotate: 0deg } 16% { rotate: 115deg } }
@keyframes lope { 0%, 100% { translate: 0 -91px } 50% { translate: 0 -101px } }
@keyframes scuff { 0%, 100% { rotate: -49deg } 50% { rotate: -33deg } }
@keyframes puff { from { translate: 6px 0 } to { translate: -8px -3px; opacity: 0.4 } }
@keyframes jump {
  0%, 100% { translate: 0 0; animation-timing-function: ease-out }
  50% { translate: 0 -44px; animation-timing-function: ease-in }
}
@keyframes shrink { 50% { scale: 0.6 } }
@keyframes spring { 0%, 100% { opacity: 0 } 25%, 70% { opacity: 1 } }
@keyframes dip { 0%, 100% { rotate: 0deg } 35%, 65% { rotate: 66deg } }
@keyframes doff { 0%, 20%, 80%, 100% { translate: 0 0 } 45%, 60% { translate: 4px -13px } }

/* The turn skips its thinnest part, where the body would vanish. */
@keyframes twirl {
  0%, 30%, 100% { scale: 1 1; animation-timing-function: ease-in }
  40%, 90.01% { scale: 0.45 1; animation-timing-function: ease-out }
  40.01%, 90% { scale: -0.45 1; animation-timing-function: ease-out }
  50%, 80% { scale: -1 1; animation-timing-function: ease-in }
}
