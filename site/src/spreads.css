.spreads { display: grid; gap: .9rem; margin: 0; padding: 0; list-style: none }
li { display: grid; grid-template-columns: 9rem 1fr 15rem; gap: .2rem 1.5rem; align-items: center; margin: 0; overflow-wrap: anywhere }
.range { color: var(--muted-foreground); font-size: .9rem }

.track {
  position: relative;
  height: 1.5rem;
  margin-inline: .7rem;
  border-left: 2px solid var(--thread);
  background: linear-gradient(var(--thread), var(--thread)) center / 100% 2px no-repeat;
}

/* Dots are faint, so that a pile of them looks darker. */
.dot { position: absolute; top: 50%; width: .9rem; height: .9rem; border-radius: 50%; background: var(--chart-1); opacity: .45; translate: -50% -50% }
.chosen { z-index: 1; width: 1.45rem; height: 1.45rem; border: 4px solid var(--gold-line); background: none; opacity: 1 }

@media (max-width: 48rem) {
  li { grid-template-columns: auto auto; justify-content: space-between }
  .track { grid-area: 2 / 1 / 3 / 3 }
}
