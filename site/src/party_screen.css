.party { display: grid; gap: 1.5rem 2rem; align-items: start }
h3 { display: flex; gap: .5rem; align-items: center }

@media (min-width: 52rem) {
  .party { grid-template-columns: 1fr 19rem }
}

@media print {
  .party { display: block }
  aside, .card-tabs { display: none }
}
