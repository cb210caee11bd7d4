/* The sheet is paper, so its colors don't follow the device's dark mode. */
.sheet { --faint: #5d5850; display: block; background: white; color: #1c1a17; font-size: 13px; line-height: 1.4 }
.sheet :is(p, h2, h3, ul, dl, dd, li) { margin: 0 }

header { display: flex; gap: 16px; justify-content: space-between; align-items: end; margin: 0; padding-bottom: 10px; border-bottom: 3px double #17635c }
.shop { font: italic 700 24px/1.1 var(--font-heading); color: #17635c }
.reference { display: grid; text-align: end }
.caveat { font-size: 16px; color: #a3281d }

.changes { padding-block: 12px; border-bottom: 1px solid #d9d4ca }
.changes ul { padding: 0; list-style: none }
.sheet .changes li { display: grid; column-gap: 16px; grid-template-columns: 8em minmax(0, 1fr); margin-top: 4px; break-inside: avoid }
.changes span { grid-column: -2; overflow-wrap: anywhere }

.opening { display: flex; gap: 12px 32px; justify-content: space-between; padding-block: 14px }
.opening > div { flex: 1 }
.opening h2 { margin-bottom: 4px; font-size: 22px }
address { display: grid; align-content: start; max-width: 38%; font-style: normal; overflow-wrap: anywhere }
h3 { font-size: 11px; font-weight: 700; letter-spacing: .06em; text-transform: uppercase; color: #17635c }

section { display: grid; gap: 6px 24px; grid-template-columns: 1fr 1.15fr; margin: 0; padding-block: 9px; border-top: 1px solid #d9d4ca; break-inside: avoid }
.arrives { font: 700 17px/1.4 var(--font-heading) }
.sheet .addressed { display: grid; margin-block: 2px 4px; overflow-wrap: anywhere }
.note, .missing span { color: var(--faint); font-size: 12px }
.missing h3 { color: #a3281d }
.missing ul { display: grid; gap: 4px; padding: 0; list-style: none }
.missing li { display: grid }
.whole { padding-bottom: 0; border-top: 2px solid #1c1a17 }
.whole .note { margin-top: 4px }

/* A parcel's three shares sit side by side, to keep the sheet short. */
dl { display: flex; flex-wrap: wrap; gap: 1px 14px; align-content: start; font-variant-numeric: tabular-nums }
dl > div { display: flex; flex: 0 0 100%; gap: 4px; justify-content: space-between }
dt, dd { color: inherit; font: inherit }
dl > .share { flex: none; color: var(--faint); font-size: 12px }
.sum { margin-top: 2px; padding-top: 2px; border-top: 1px dotted #a8a297; font-weight: 700 }
.whole .sum { font-size: 16px }

@media screen {
  .sheet { padding: 36px 44px 40px; border-radius: 4px; box-shadow: 0 1px 2px #0002, 0 12px 32px #0001 }
}

@media screen and (max-width: 620px) {
  .sheet { padding: 20px 16px }
  header { flex-wrap: wrap; gap: 4px 16px }
  .sheet .reference { margin-inline-start: auto }
  .opening { flex-direction: column }
  address { max-width: none }
  section, .sheet .changes li { grid-template-columns: minmax(0, 1fr) }
}
