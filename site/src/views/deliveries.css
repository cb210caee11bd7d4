.deliveries :global(td) { padding-block: 4px }
.units { width: 62px; min-width: 0; padding-inline: 8px; text-align: end }

form { display: grid; gap: 10px; align-items: end; grid-template-columns: 5fr 4fr 5fr 3fr; max-width: none; padding: 14px; border-radius: 12px; background: var(--secondary) }
form :is(input, select) { width: 100%; min-width: 0 }
form :global(.field-error) { grid-column: 1 / -1; order: 1; margin: 0 }
form button { grid-column: 1 / -1; justify-self: end; order: 2 }

@media (max-width: 620px) {
  form { grid-template-columns: repeat(2, minmax(0, 1fr)) }
}
