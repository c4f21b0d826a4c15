.stack { --gap: 12px }
dl { display: grid; grid-template-columns: auto 1fr; align-items: center; gap: 2px 12px; margin: 0 }
dt { color: inherit; font: 700 16px var(--font-heading) }
dt, dd { margin: 0 }

.lens { display: flex; flex-wrap: wrap; align-items: center; gap: 0 16px }
.lens label { display: flex; align-items: center; gap: 6px; padding-block: 6px; color: var(--gene); font-weight: 700 }

.segmented { align-self: start; justify-self: start }

.counts :global(:is(td, th)) { height: auto; padding: 5px 8px }
.counts :global(table) { table-layout: fixed; width: 100% }
.counts :global(th:nth-child(2)) { width: 72px }
.counts :global(th:nth-child(3)) { width: 32% }

.share { display: grid; grid-template-columns: 1fr auto; align-items: baseline; font-size: 13px; line-height: 1.3 }
.bar { grid-column: 1 / -1; height: 7px; border-radius: 4px; background: var(--grass); transition: width 0.3s }
.mixed .bar { background: var(--gold) }
small { color: var(--muted-foreground); font-size: 12px }

@media (max-width: 560px) {
  .lens { gap: 0 10px; font-size: 13px }
  .lens label { gap: 4px; font-size: inherit }
  .counts :global(td:is(:first-child, :last-child)) { padding-inline: 0; --chip-size: 11px }
  .share { padding-left: 6px; font-size: 12px }
  small { font-size: 11px }
}
