.dominance { display: grid; grid-template-columns: repeat(4, 1fr); gap: 8px; margin-bottom: 8px }
.choice { overflow: clip; border: 2px solid var(--gene); border-radius: var(--radius); color: var(--gene) }
.choice label { display: flex; align-items: center; gap: 7px; padding: 6px 8px; white-space: nowrap; cursor: pointer }
.choice label:has(:checked) { background: color-mix(in srgb, var(--gene) 12%, white); font-weight: 700 }
h3 + p { margin-top: -8px }

.tiles { display: grid; grid-template-columns: repeat(4, minmax(0, 1fr)); gap: 6px; margin: 0; padding: 0 }
.tiles :global(li) { justify-content: center; gap: 0; padding-inline: 0 8px; border-color: #b9ab8c; background: var(--paper) }
.tiles :global(li > *) { flex: none }
.tile { color: var(--gene); font-weight: 700 }

.gaps { display: grid; grid-template-columns: repeat(3, minmax(0, 1fr)); gap: 14px; padding-inline: 12.5% }

@media (max-width: 560px) {
  .dominance { grid-template-columns: 1fr 1fr }
  .tile { font-size: 13px }
  .gaps { padding-inline: 0 }
}
