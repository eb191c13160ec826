.version-sheet { width: min(30rem, 100%) }
header { display: flex; gap: .75rem; align-items: start }
hgroup { flex: 1; overflow-wrap: anywhere }
h3 { margin-top: .5rem }

.gaps { display: grid; gap: .35rem; margin: 0; padding: 0; list-style: none }
.gaps li { display: grid; grid-template-columns: minmax(0, 1fr) minmax(3rem, 1fr) 5.5rem; gap: .75rem; align-items: center; margin: 0; overflow-wrap: anywhere }
.gaps li > :last-child { grid-column: 3; text-align: end; font-variant-numeric: tabular-nums }
.gaps .sum > :first-child { grid-column: span 2 }
.gaps .sum { padding-top: .5rem; border-top: 1px solid var(--border); font-weight: 600 }
