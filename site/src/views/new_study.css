.level { width: 100%; padding: 10px 14px; border: 2px solid var(--rule); border-radius: 12px; cursor: pointer }
.level:has(:checked) { border-color: var(--primary) }
.level small { display: block; color: var(--muted-foreground) }
