.toolbar { --gap: 4px; flex-wrap: nowrap; margin-inline-start: auto }
#open-order { margin: 0 0 10px; overflow: hidden; color: var(--muted-foreground); white-space: nowrap; text-overflow: ellipsis }
#open-order b { margin-inline-end: 4px; color: var(--foreground) }
