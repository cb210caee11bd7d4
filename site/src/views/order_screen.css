.delays { --gap: 6px; font-size: .85rem }
