.gap-slider { display: flex; flex-direction: column; text-align: center }
label { gap: 0 }
input { width: 100%; min-width: 0; margin: 0 }

/* The middle of the slider's thumb stops half a thumb short of each end. */
.track { position: relative; height: 12px; margin-inline: 8px }
.likely { position: absolute; top: 4px; height: 3px; background: var(--ink) }
.likely::before, .likely::after { content: ""; position: absolute; top: -4px; width: 2px; height: 11px; background: inherit }
.likely::before { right: calc(100% - 1px) }
.likely::after { left: calc(100% - 1px) }
.runs-below::before { width: 8px; clip-path: polygon(0 50%, 100% 0, 100% 100%) }
.runs-above::after { width: 8px; clip-path: polygon(100% 50%, 0 0, 0 100%) }
.off-scale.runs-below::after, .off-scale.runs-above::before { display: none }

.gap-check { margin: auto 0 0; padding-top: 2px; font-size: 13px; line-height: 1.35 }
.gap-check span { display: block }
.fit { display: flex; align-items: center; justify-content: center; gap: 4px; color: #9c2a3e }
.fits { color: var(--primary) }
.unmeasured { color: var(--muted-foreground); font-weight: 400 }
