.picture {
  display: inline-grid;
  flex: none;
  place-items: center;
  width: 36px;
  height: 36px;
  border-radius: 9px;
  background: var(--kraft);
  color: var(--kraft-ink);
}

.picture :global(svg) { width: 20px; height: 20px }
.set { padding: 0 5px; gap: 2px; font-size: .7rem; background: var(--selected); color: var(--primary-text) }
