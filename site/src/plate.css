.plate { width: 13rem; height: auto; fill: none; stroke-width: 2; stroke-linecap: round; stroke-linejoin: round }
.steam { stroke: var(--thread); stroke-width: 3 }
.rim { fill: var(--card); stroke: var(--primary) }
.well { stroke: var(--primary); stroke-dasharray: 1 7 }
.dough { fill: #fbe9c4; stroke: #b9873a }
.pleats { stroke: #b9873a }

@media (max-width: 40rem) {
  .plate { width: 8rem }
}
