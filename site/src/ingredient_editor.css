.ingredient { display: flex; flex: 1; gap: .5rem; align-items: center; min-width: 0 }
.ingredient > div { display: flex; flex: 1; flex-wrap: wrap; gap: 0 .75rem; align-items: baseline; overflow-wrap: anywhere }
