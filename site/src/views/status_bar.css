.status-bar { display: flex; flex-wrap: wrap; gap: 8px 10px; align-items: center; margin-bottom: 12px; outline: none }
.moves { --gap: 8px; margin-inline-start: auto }
#open-order { flex: 1 1 0; max-width: max-content; margin: 0; overflow: hidden; color: var(--muted-foreground); white-space: nowrap; text-overflow: ellipsis }
#open-order b { margin-inline-end: 4px; color: var(--foreground) }

@media (max-width: 620px) {
  .moves { flex-basis: 100% }
  .moves button { flex: 1 }
}
