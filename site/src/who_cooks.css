h3 { display: flex; gap: .5rem; align-items: center }
form { gap: .75rem }
.offers div { min-width: 0; overflow-wrap: anywhere }
