.changes { display: flex; flex-wrap: wrap; gap: .25rem; margin: 0; padding: 0; list-style: none }

.change {
  margin: 0;
  padding: .1rem .45rem;
  border-radius: .35rem;
  font-size: .8rem;
  font-weight: 500;
  overflow-wrap: anywhere;
}

.more { background: light-dark(#fde8d7, #45291a); color: light-dark(#8a3b06, #ffc199) }
.less { background: light-dark(#e1edf8, #1c3145); color: light-dark(#1d4f7c, #a9d1f5) }
.added { background: var(--success-soft); color: var(--success) }
.dropped { background: var(--secondary); color: var(--foreground) }

.bar { display: block; min-width: 3rem; height: .5rem; border-radius: 1rem; background: var(--secondary) }
.bar > span { display: block; height: 100%; border-radius: inherit; background: var(--bar, var(--chart-1)) }

.center-badge { background: var(--gold-soft); color: var(--gold); font-weight: 600 }
.center-badge :global(svg) { fill: currentColor }
