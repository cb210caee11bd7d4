.terms { display: grid; gap: 10px; grid-template-columns: repeat(2, minmax(0, 1fr)) }
.terms :global(:is(input, select)) { width: 100% }

.totals { display: grid; gap: 4px; grid-template-columns: 1fr; font-variant-numeric: tabular-nums }
.totals dt { font-size: inherit }
.totals div { display: flex; justify-content: space-between }
.totals dd { margin: 0 }
.total { margin-top: 4px; padding-top: 8px; border-top: 1px solid var(--border); font-size: 1.15rem }
.total :is(dt, dd) { color: var(--foreground); font-weight: 700 }

.ledger :global(td:last-child) { font-weight: 600 }
.ledger :global(tr:has(.whole-order)) { --row-background: var(--secondary); font-weight: 700 }
