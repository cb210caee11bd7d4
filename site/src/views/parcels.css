.parcels { display: grid; gap: 14px; grid-template-columns: repeat(auto-fit, minmax(205px, 1fr)) }
.parcels:empty { display: none }

.parcel {
  display: grid;
  gap: 0;
  grid-template-rows: auto 1fr auto;
  overflow: hidden;
  border: 1px solid var(--border);
  border-radius: 14px;
  background: var(--card);
}

/* The top of a card is a cardboard box, with tape in its warehouse's color. */
.parcel header { display: block; position: relative; padding: 22px 14px 10px; background: var(--kraft) }
.parcel header::before {
  content: "";
  position: absolute;
  inset: 0 calc(50% - 22px) auto;
  height: 15px;
  background: var(--warehouse);
  clip-path: polygon(0 0, 100% 0, 100% 100%, 87% 75%, 75% 100%, 62% 75%, 50% 100%, 37% 75%, 25% 100%, 12% 75%, 0 100%);
}

.origin { display: flex; justify-content: space-between; gap: 8px; font-size: .75rem; font-weight: 600 }
.origin span:last-child { color: var(--warehouse) }
.parcel h3 { margin: 2px 0 0; font-size: 1.1rem }

ul { display: grid; gap: 10px; align-content: start; margin: 0; padding: 0; list-style: none }
.parcel ul { padding: 14px; grid-template-columns: repeat(auto-fill, minmax(min(100%, 190px), 1fr)) }
li { display: flex; gap: 10px; align-items: start; margin: 0 }
li div { flex: 1; line-height: 1.35 }
.item, .ships { display: block }
li small { margin-inline-end: 6px }
.parcel :is(small, .ships) { font-size: .75rem; white-space: nowrap }

.parcel footer {
  display: flex;
  flex-wrap: wrap;
  justify-content: space-between;
  align-items: end;
  gap: 0 4px;
  padding: 10px 14px 12px;
  border-top: 1px dashed var(--input);
  font-size: .75rem;
  color: var(--muted-foreground);
}

.parcel footer :is(b, strong) { color: var(--foreground) }
.parcel footer strong { font-size: 1.1rem; font-variant-numeric: tabular-nums }

.unavailable { display: grid; gap: 10px; padding: 14px 16px; border-radius: 14px; background: var(--destructive-soft) }
.unavailable h3 { display: flex; gap: 8px; align-items: center; color: var(--destructive) }
.unavailable ul { grid-template-columns: repeat(auto-fill, minmax(min(100%, 300px), 1fr)) }
.remedies:empty { display: none }

.mark { display: flex; gap: 8px; align-items: center; min-height: 44px; margin: 0; padding: 0 14px; border-top: 1px solid var(--border); font-size: .85rem }
.mark.is-shipped { background: var(--success-soft); color: var(--success) }
