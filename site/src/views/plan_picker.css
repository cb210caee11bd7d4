.plans { display: grid; gap: 10px; grid-template-columns: repeat(auto-fit, minmax(150px, 1fr)) }

.plan {
  position: relative;
  display: grid;
  gap: 0;
  grid-template-columns: minmax(0, 1fr);
  max-width: 320px;
  padding: 10px 14px;
  border: 1px solid var(--border);
  border-radius: 12px;
  font-weight: 400;
  cursor: pointer;
  transition: border-color .15s, background-color .15s;
}

.plan:hover { border-color: var(--input) }
.plan:has(:checked) { border-color: var(--primary-text); box-shadow: 0 0 0 1px var(--primary-text); background: color-mix(in srgb, var(--selected) 55%, var(--card)) }
.plan > * { grid-column: 1 }
.plan input { position: absolute; top: 12px; right: 12px; margin: 0 }
.title { padding-inline-end: 18px; font-size: .8rem; font-weight: 600; color: var(--primary-text) }
.plan strong { font: 700 1.35rem/1.25 var(--font-heading) }
.range { font-weight: 600 }
.plan small { font-size: .75rem; color: var(--muted-foreground) }

.arrivals { position: relative; height: 22px; margin: 0 2px 6px; border-bottom: 2px solid var(--border) }
.arrivals i {
  position: absolute;
  width: 13px;
  height: 13px;
  translate: -50%;
  border: 1px solid var(--card);
  border-radius: 3px;
  background: linear-gradient(var(--kraft), var(--kraft)) top / 3px 4px no-repeat, var(--warehouse);
}
