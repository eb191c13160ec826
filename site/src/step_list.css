.steps { display: grid; gap: .5rem; margin: 0; padding-inline-start: 2em; text-align: start; overflow-wrap: anywhere }
.steps li { margin: 0; padding-inline-start: .25em; break-inside: avoid }
.steps li::marker { color: var(--primary-text); font-weight: 600 }
