.index-card {
  padding: clamp(2rem, 5vw, 3.5rem);
  border: 1px solid var(--thread);
  border-radius: 4px;
  outline: 1px solid var(--gold-line);
  outline-offset: -.7rem;
  background: var(--card);
  box-shadow: 0 8px 24px #3a2a1018;
  text-align: center;
  overflow-wrap: anywhere;
}

.index-card p { max-width: none }
.index-card h2 { margin: .5rem 0 0; font-size: clamp(2rem, 5vw, 2.8rem); line-height: 1.1 }
.byline { margin: .25rem 0 0; color: var(--muted-foreground); font: italic 1.25rem var(--font-heading) }
.guests { margin: 1.25rem 0 0; font: 600 1.25rem var(--font-heading) }
.estimate, .may-change { margin: .25rem 0 0; color: var(--muted-foreground); font-size: .9rem }
.may-change { margin-top: 2rem }
.method { max-width: 26rem; margin: 2rem auto; font: 1.1rem/1.5 var(--font-heading) }
dl { display: grid; grid-template-columns: 1fr; gap: .55rem; max-width: 26rem; margin: 2rem auto; font: 1.3rem var(--font-heading) }
dl > div { display: flex; gap: .5rem; align-items: baseline }
dl > div::before { content: ""; flex: 1; order: 1; border-bottom: 2px dotted var(--thread) }
dt { color: inherit; font: inherit; text-align: start }
dd { order: 2; margin: 0; font-weight: 600; white-space: nowrap }
.story { max-width: 32rem; margin-inline: auto; padding: 0; border: 0 }
.handed-down { display: grid; margin: 2rem 0 0; font: 1.1rem/1.5 var(--font-heading) }
.handed-down small { color: var(--muted-foreground); font-family: var(--font-sans) }

@media print {
  .index-card { box-shadow: none }
}
