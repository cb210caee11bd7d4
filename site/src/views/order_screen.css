.delays { --gap: 6px; font-size: .85rem }
header { display: flex; flex-wrap: wrap; gap: 8px 16px; justify-content: space-between; align-items: start }
.nothing-yet { min-height: 320px; align-content: center; justify-content: center; border: 2px dashed var(--accent); border-radius: 14px }
