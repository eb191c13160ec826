.steps { display: grid; gap: .75rem; margin-block: .5rem; padding: 0; list-style: none }
.steps li { display: flex; gap: .85rem; align-items: center; margin: 0 }

.steps :global(svg) {
  flex: none;
  box-sizing: content-box;
  padding: .55rem;
  border-radius: 50%;
  background: var(--selected);
  color: var(--primary-text);
}
