.paddock {
  display: flex;
  flex-wrap: wrap;
  justify-content: space-evenly;
  gap: 4px 0;
  padding: 34px 4px 14px;
  outline: none;
}

.stall { display: grid; justify-items: center; align-content: start; gap: 8px }
.send-back { background: white; box-shadow: 0 0 0 1px #9bb887; font-size: 12px; scroll-margin-bottom: 180px }

.candidate {
  display: grid;
  justify-items: center;
  align-content: start;
  gap: 4px;
  width: auto;
  padding: 0 2px;
  border-radius: 14px;
  background: none;
  cursor: pointer;
  scroll-margin-bottom: 180px;
}

.candidate:disabled { color: inherit; opacity: 1; cursor: default }

.candidate:enabled:hover, .candidate[aria-pressed="true"] {
  background: radial-gradient(closest-side, rgb(255 252 225 / 0.95), transparent) top / 100% 75% no-repeat;
}

.figure { height: 216px }

.tag {
  position: relative;
  display: grid;
  padding: 5px;
  border-radius: 11px;
  background: var(--sheet);
  box-shadow: 0 2px 0 rgb(39 69 28 / 0.2);
  line-height: 1.25;
  text-align: center;
  --chip-size: 11.5px;
}

.tag strong { font-family: var(--font-heading); font-size: 16px }
.tag small { margin-bottom: 4px; color: var(--muted-foreground); font-size: 12px }
[aria-pressed="true"] .tag { box-shadow: 0 0 0 3px var(--ink) }

.heart {
  position: absolute;
  top: -14px;
  right: -4px;
  display: grid;
  place-items: center;
  width: 28px;
  height: 28px;
  border-radius: 50%;
  background: var(--ink);
  color: #ffb3a1;
}

.heart :global(svg) { fill: currentColor }

@media (max-width: 700px) {
  .figure { height: 124px }
}

/* A finger needs a larger target, with room between it and the creatures above and below. */
@media (max-width: 700px), (pointer: coarse) {
  .send-back { min-height: 44px; margin-bottom: 4px; padding-inline: 14px }
}
