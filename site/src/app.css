.app { max-width: 1440px; margin-inline: auto; padding: 0 20px 40px }
header { display: flex; flex-wrap: wrap; gap: 8px 32px; align-items: center; padding-block: 14px }
h1 { margin: 0; display: flex; gap: 10px; align-items: center; font-size: 1.45rem }
h1 img { width: 30px; height: 30px }
main { padding: 0 }
main :global([role=tabpanel]) { margin: 0; padding: 0 }
.screens { margin: 0; border: 0; box-shadow: none }

@media (max-width: 520px) {
  .app { padding-inline: 12px }
  header { column-gap: 4px }
  h1 { flex: 1; font-size: 1.1rem; line-height: 1.1 }
  .screens { order: 1; flex-basis: 100% }
  .screens :global(svg) { display: none }
}

.printout { display: none }

@media print {
  .app { max-width: none; padding: 0 }
  header, main { display: none }
  .printout { display: block }
}
