.gap-results { justify-self: center; width: min(100%, 620px) }
.gap-results :global(table) { table-layout: fixed; width: 100% }
.gap-results :global(:is(td, th)) { height: auto; padding: 6px 8px; white-space: normal }
.gap-results :global(th:not(:first-child)) { width: 84px }
.reason { display: inline-flex; align-items: center; gap: 2px; margin-left: 8px; font-size: 13px; vertical-align: middle; white-space: nowrap }

@media (max-width: 560px) {
  .gap-results :global(:is(td, th)) { padding-inline: 2px; overflow: visible; vertical-align: top }
  .gap-results :global(th:not(:first-child)) { width: 64px }
  .reason { display: flex; margin-left: 0 }
}
