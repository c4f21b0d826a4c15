p { margin: 0 }
.hybrid { display: grid; gap: 4px }
.walks { display: grid; gap: 2px }
.walk { display: flex; gap: 3px }

.classes :global(table) { table-layout: fixed; width: 100% }
.classes :global(:is(td, th)) { height: auto; padding: 6px 8px; overflow: visible; vertical-align: top; white-space: normal }
.classes :global(th:not(:first-child)) { width: 84px }

/* Where the column is narrow, the walks run on under the numbers. */
.class { display: grid; grid-template-columns: auto minmax(0, 1fr); align-items: center; gap: 2px 8px }
.needs { grid-column: 1 / -1; font-size: 13px }
.needs strong { font-size: 15px }
.class :global(svg) { width: auto; height: 24px }
.class .walks { width: max-content }

@media (max-width: 560px) {
  .classes :global(:is(td, th)) { padding-inline: 0; --chip-size: 11px }
  .classes :global(th:not(:first-child)) { width: 68px }
  .class { grid-template-columns: 52px minmax(0, 1fr); justify-items: start }
  .needs { display: contents }
  .needs span { grid-area: 2 / 1 / auto / -1; white-space: nowrap }
  .class .walks { grid-column: 1 / -1 }
}
