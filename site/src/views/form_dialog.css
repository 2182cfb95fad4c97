h2 { margin: 0; overflow-wrap: anywhere }
.extra-buttons { margin-inline-end: auto }
