.confirmation { display: grid; gap: 16px 18px; align-items: start; grid-template: auto 1fr / 492px minmax(0, 1fr) }
.preview { grid-area: 1 / 2 / 3 }
.plain-text { --code-max-height: 300px }
.pair { display: grid; gap: 10px; grid-template-columns: minmax(0, 1fr) auto }
.pair :global(input) { width: 100% }

@media (max-width: 1050px) {
  .confirmation { grid-template: none / minmax(0, 1fr) }
  .preview { grid-area: auto }
}
