.verdict {
  display: flex;
  flex-wrap: wrap;
  gap: .75rem 1.25rem;
  align-items: center;
  padding: 1.1rem 1.4rem;
  border: 1px solid var(--gold-line);
  border-radius: var(--radius);
  background: var(--gold-soft);
}

.verdict > div { display: grid; gap: .15rem; flex: 1 1 14rem; overflow-wrap: anywhere }
.verdict > :global(svg) { width: 2.4rem; height: 2.4rem; color: var(--gold-line); fill: currentColor }
.verdict > :global(.button) { background: var(--card); box-shadow: 0 0 0 1px var(--gold-line) }
.eyebrow { color: var(--gold) }
h2 { font-size: 1.8rem }
h2, p { margin: 0 }

.undecided { border-style: dashed; background: none }
.undecided > :global(svg) { fill: none }
.undecided h2 { font-size: 1.3rem }

@media (max-width: 40rem) {
  .verdict > :global(svg) { display: none }
}
