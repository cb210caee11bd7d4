.toolbar { --gap: 4px; flex-wrap: nowrap; margin-inline-start: auto }
.alert { display: flex; flex-wrap: wrap; gap: 8px; justify-content: space-between; align-items: center; margin-bottom: 16px }
