.requests { margin-bottom: 1.5rem; padding-block: .5rem; border-color: var(--gold-line) }
.requests p { overflow-wrap: anywhere }
