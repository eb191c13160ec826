.version-form { width: 100%; max-width: 42rem; margin-inline: auto; gap: 1.5rem }
.with-link { display: grid; gap: .4rem }
.with-link .link { justify-self: start }
.withdrawn { display: flex; flex-wrap: wrap; gap: .75rem 1rem; align-items: center }
.withdrawn p { flex: 1 1 16rem; margin: 0 }

.amount {
  display: grid;
  grid-template-columns: 1fr minmax(6.5rem, 9rem) minmax(4.5rem, 9rem);
  gap: 1rem;
  align-items: center;
  padding-block: .45rem;
  border-bottom: 1px dashed var(--thread);
}

.amount > :first-child { display: flex; flex-wrap: wrap; gap: 0 .5rem; align-items: center; overflow-wrap: anywhere }
.amount > :last-child, .amount :global(input) { text-align: end; font-variant-numeric: tabular-nums }
.column-names { align-items: end; border-bottom-style: solid; color: var(--muted-foreground); font-size: .8rem }
.scaled { color: var(--muted-foreground) }

@media (max-width: 40rem) {
  .amount { grid-template-columns: 1fr 6.5rem 4.5rem; gap: .5rem }
}
