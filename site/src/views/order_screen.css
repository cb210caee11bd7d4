.delays { --gap: 6px; font-size: .85rem }
header { display: flex; flex-wrap: wrap; gap: 8px 16px; justify-content: space-between; align-items: start }
