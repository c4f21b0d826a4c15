.results { display: grid; gap: 22px; padding: 26px clamp(12px, 3vw, 32px); outline: none }
h2 { margin: 0; font: 700 clamp(26px, 4vw, 38px) / 1.15 var(--font-heading); text-align: center }
ul { display: flex; flex-wrap: wrap; justify-content: center; gap: 10px 24px; margin: 0; padding: 0 }

.rosette { display: flex; align-items: center; gap: 12px; width: 280px; margin: 0; --silk: #ddd6c6; --metal: #f3efe4 }
.rosette.won { --silk: #c2344d; --metal: var(--gold) }
.rosette svg { flex: none; width: 66px }
.rosette strong { display: block; font: 700 20px var(--font-heading) }
.ribbon { fill: var(--silk); opacity: 0.75 }
.frill { fill: var(--silk); stroke: var(--silk); stroke-width: 14; stroke-dasharray: 0 1; stroke-linecap: round }
.medal { fill: var(--metal); stroke: white; stroke-width: 2 }
.sign { fill: none; stroke: var(--ink); stroke-width: 4; stroke-linecap: round; stroke-linejoin: round }

.comparison { display: grid; grid-template-columns: repeat(auto-fit, minmax(min(100%, 440px), 1fr)); gap: 18px 40px }
figure { margin: 0; container-type: inline-size }
figcaption { margin-bottom: 4px; color: inherit; font-size: 16px; font-weight: 700; text-align: center }
figcaption small { font-weight: 400 }

/* The gaps take no room, so that each label is centered in its quarter of the drawing. */
.labels { display: grid; grid-template-columns: 1fr 0 1fr 0 1fr 0 1fr; place-items: start center; --chip-size: clamp(11px, 1.1vw, 13px) }
.label { display: grid; justify-items: center }
.gap { white-space: nowrap }

.row { justify-content: center; gap: 14px 24px }
.hindsight { flex: 1 1 420px }
.primary { min-height: 46px; padding-inline: 20px }

@container (max-width: 540px) {
  .gap, .label small { margin-top: 20px }
}

@media (prefers-reduced-motion: no-preference) {
  .won svg { animation: pin-on 0.7s cubic-bezier(0.3, 1.8, 0.5, 1) }
}

@keyframes pin-on { from { scale: 0; rotate: -60deg } }
