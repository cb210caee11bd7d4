.outcome { display: flex; flex-wrap: wrap; gap: 8px 16px; justify-content: space-between; align-items: center; padding: 10px 20px; border-radius: 14px; background: var(--kraft) }
.outcome p { margin: 0 }
.halves { display: grid; gap: 18px; align-items: start; grid-template-columns: minmax(0, 5fr) minmax(0, 6fr) }

.shelves :global(td) { padding-block: 4px }
.product { display: flex; gap: 10px; align-items: center; line-height: 1.25 }
.ordered { display: block; color: var(--primary-text); font-weight: 600 }

.count { width: 62px; min-width: 0; padding-inline: 8px; color: var(--muted-foreground); text-align: end }
.stocked { background: color-mix(in srgb, var(--warehouse) 10%, var(--card)); color: var(--warehouse); font-weight: 600 }

@media (max-width: 1100px) {
  .halves { grid-template-columns: minmax(0, 1fr) }
}

@media (max-width: 520px) {
  .shelves :global(:is(td, th)) { padding-inline: 3px; white-space: normal }
  .shelves :global(.picture) { display: none }
  .count { width: 56px; padding-inline: 5px }
}
