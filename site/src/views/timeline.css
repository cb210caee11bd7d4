.timeline { display: grid; grid-template-columns: auto minmax(0, 1fr) auto; column-gap: 14px; font-size: .8rem }
.axis { position: relative; grid-column: 2; height: 22px; color: var(--muted-foreground); font-size: .75rem }
.axis span { position: absolute; height: 100%; translate: -50%; white-space: nowrap }
.axis span::after { content: ""; position: absolute; left: 50%; bottom: 0; height: 5px; border-left: 1px solid var(--input) }

ol, li { display: grid; grid-column: 1 / -1; grid-template-columns: subgrid; align-items: center; row-gap: 0; margin: 0; padding: 0 }
.who { color: var(--warehouse) }
.who b { color: var(--foreground) }
.when { font-weight: 600; text-align: end }

.track { position: relative; height: 32px; border-top: 1px solid var(--border) }
li:last-child .track { border-bottom: 1px solid var(--border) }
.weekend { position: absolute; inset-block: 0; background: var(--secondary) }

.bar { position: absolute; inset-block: 5px; display: flex; align-items: center; overflow: hidden }
.moving { justify-content: center; min-width: 4px; border-radius: 4px 11px 11px 4px; background: var(--warehouse); color: var(--card) }
.moving :global(svg) { flex: 0 1 15px; min-width: 0 }

.waiting {
  border-radius: 4px 0 0 4px;
  background: color-mix(in srgb, var(--warehouse) 13%, transparent);
  color: var(--warehouse);
  font-size: .75rem;
}

.waiting :global(svg) { flex: none; width: 12px; margin-inline-start: 6px }
.waiting > span { overflow: hidden; padding-inline: 4px; text-overflow: ellipsis; white-space: nowrap }

@media (prefers-reduced-motion: no-preference) {
  .bar { transition: left .3s, width .3s, background-color .3s }
}

/* On a phone, each parcel's words go above its track. */
@media (max-width: 620px) {
  .timeline { grid-template-columns: minmax(0, 1fr) auto; padding-inline: 6px }
  .axis, .track { grid-column: 1 / -1 }
  .track { grid-row: 2; border-bottom: 1px solid var(--border) }
  li { margin-top: 6px }
}
