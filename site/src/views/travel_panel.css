.times { display: grid; gap: 10px; grid-template-columns: repeat(3, minmax(0, 1fr)) }
.times label { color: var(--warehouse) }
.times :global(input) { width: 100%; min-width: 0; color: var(--foreground) }
