header { display: flex; flex-wrap: wrap; gap: 8px 16px; justify-content: space-between; align-items: center }
header :global(input) { width: 280px; max-width: 100% }
.open-order { margin-inline-end: 10px; font-weight: 600 }
.orders :global(td.wrap) { overflow-wrap: anywhere }
.orders :global(tr:has([aria-current=true])) { --row-background: var(--selected) }
