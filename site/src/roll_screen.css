.contact { display: flex; align-items: center; gap: 0.75rem }
.contact > div { display: grid; min-width: 0; overflow-wrap: anywhere }
