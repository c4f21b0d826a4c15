ul {
  display: grid;
  grid-template-columns: repeat(auto-fill, minmax(144px, 1fr));
  gap: 6px;
  margin: 0;
  padding: 0;
  list-style: none;
}

.pen {
  display: grid;
  grid-template: 1fr auto auto / minmax(0, 1fr) auto;
  place-items: center;
  gap: 4px 0;
  margin: 0;
  overflow: clip;
  border: 1px solid var(--rule);
  border-radius: 12px;
  background:
    repeating-linear-gradient(90deg, transparent 0 6px, white 6px 12px) 0 48px / 100% 26px no-repeat,
    linear-gradient(#e4f3f6 56px, white 56px 60px, #cfe6cf 60px 72px, #d9ebbf 72px);
  --chip-size: 11px;
}

.inmate { grid-row: span 2; height: 94px; margin-top: 5px }
.count { font: 700 30px / 1 var(--font-heading) }
button { margin-right: 5px; padding-inline: 6px; background: white; box-shadow: 0 0 0 1px #9bb887; font-size: 12px }
.walk { grid-column: span 2; width: 100%; padding: 4px; background: var(--sheet) }
.sum { margin: 8px 0 0; color: var(--muted-foreground) }

@media (prefers-reduced-motion: no-preference) {
  .count { animation: bounce 0.3s ease-out }
}

@keyframes bounce { from { scale: 1.5 } }
