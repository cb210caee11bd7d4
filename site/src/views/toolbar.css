.toolbar { --gap: 4px; flex-wrap: nowrap; margin-inline-start: auto }
.alert { display: flex; flex-wrap: wrap; gap: 8px; justify-content: space-between; align-items: center; margin-bottom: 16px }
#open-order { margin: 0 0 10px; overflow: hidden; color: var(--muted-foreground); white-space: nowrap; text-overflow: ellipsis }
#open-order b { margin-inline-end: 4px; color: var(--foreground) }
