.rank { min-width: 1.2rem; color: var(--muted-foreground); font-variant-numeric: tabular-nums; text-align: end }
.total { display: inline-grid; grid-template-columns: 6rem minmax(5rem, auto); gap: .5rem; align-items: center; font-weight: 600 }
.chosen { --bar: var(--gold-line) }

@media (max-width: 40rem) {
  .person .link { width: max-content; max-width: 6.5rem; text-align: start; white-space: normal; overflow-wrap: anywhere }
  .total { display: inline }
  .total :global(.bar), .person :global(.center-badge) { display: none }
}
