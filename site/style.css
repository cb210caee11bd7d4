@import "stet/look";

@palette { color: #17635c; gray: warm }

:root {
  --radius: 10px;
  --font-heading: "Iowan Old Style", "Palatino Linotype", Georgia, "Liberation Serif", serif;
  --desk: #f6f2ea;
  --kraft: #efe2c9;
  --kraft-ink: #6b4d1f;
  --columbus: #14665f;
  --dallas: #a34228;
  --reno: #5350a8;
}

@media screen and (prefers-color-scheme: dark) {
  :root {
    --desk: #121110;
    --kraft: #352c20;
    --kraft-ink: #e4c894;
    --columbus: #5cc4b8;
    --dallas: #f0957a;
    --reno: #aaa7f2;
  }
}

@media screen {
  html, body { background: var(--desk) }
}

/* Each warehouse has one color, wherever it appears. */
[data-warehouse=columbus] { --warehouse: var(--columbus) }
[data-warehouse=dallas] { --warehouse: var(--dallas) }
[data-warehouse=reno] { --warehouse: var(--reno) }

.panel {
  display: grid;
  gap: 14px;
  align-content: start;
  grid-template-columns: minmax(0, 1fr);
  padding: 18px 20px;
  border: 1px solid var(--border);
  border-radius: 14px;
  background: var(--card);
}

.panel :is(tr, th) { --row-background: var(--card) }
.panel th { background: var(--card) }
.panel > * { margin-block: 0 }
h2 { margin: 0; font: 700 1.4rem/1.25 var(--font-heading) }
hgroup p { color: var(--muted-foreground) }

/* A narrow column of things to enter, beside a wide one of results. */
.workspace { display: grid; gap: 18px; align-items: start; grid-template-columns: 340px minmax(0, 1fr) }
.column { display: grid; gap: 16px; grid-template-columns: minmax(0, 1fr) }
fieldset.column { min-width: 0; margin: 0; padding: 0; border: 0 }

@media (max-width: 900px) {
  .workspace { grid-template-columns: minmax(0, 1fr) }
}

@media (max-width: 520px) {
  .panel { padding: 14px }
}

@page { margin: 14mm }

@media print {
  html, body { background: white; color-scheme: light }
}

.product-option { padding-block: 3px }

/* A confirmed order's entries are locked, but they still have to be read. */
main :is(input:not([type=checkbox]), select, textarea):disabled { opacity: .8; border-color: var(--border); background-color: var(--secondary) }

/* A refusal's button would only do what its × does. See views/refusals.stet. */
.toast[data-kind=error] :is(button:not(:last-child), kbd) { display: none }

main > .alert { display: flex; flex-wrap: wrap; gap: 8px; justify-content: space-between; align-items: center; margin-bottom: 16px }
