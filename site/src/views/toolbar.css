.toolbar { --gap: 4px; flex-wrap: nowrap; margin-inline-start: auto }
