.recipe-cards {
  display: grid;
  grid-template-columns: repeat(auto-fill, minmax(min(20rem, 100%), 1fr));
  gap: 1rem;
  padding: 0;
  list-style: none;
}

.recipe-card {
  display: grid;
  gap: .4rem;
  align-content: start;
  height: 100%;
  border-top: 4px solid var(--primary);
  color: inherit;
  text-decoration: none;
  overflow-wrap: anywhere;
}

.recipe-card > * { margin: 0 }
.recipe-card:hover { background: var(--selected) }
.recipe-card .row { --gap: .4rem; margin-top: .4rem }
