.subtitle { display: flex; flex-wrap: wrap; gap: .2rem 1.25rem; max-width: none }

.recipe-nav {
  display: flex;
  gap: .25rem;
  overflow-x: auto;
  border-bottom: 1px solid var(--thread);
}

.recipe-nav a {
  display: flex;
  align-items: center;
  gap: .45rem;
  padding: .6rem .9rem;
  border-bottom: 3px solid transparent;
  color: var(--muted-foreground);
  font-weight: 500;
  text-decoration: none;
  white-space: nowrap;
  outline-offset: -2px;
}

.recipe-nav a:hover { color: var(--foreground) }
.recipe-nav a[aria-current] { border-color: var(--primary); color: var(--primary-text) }

@media (max-width: 40rem) {
  .recipe-nav { gap: 0 }
  .recipe-nav .badge { position: absolute; top: 0; right: 0 }
  .recipe-nav a { position: relative; flex: 1; flex-direction: column; gap: .15rem; padding: .4rem .2rem; font-size: .8rem }
}

@media print {
  .recipe-heading, .recipe-nav { display: none }
}
