.late-birth { margin: 0; overflow-wrap: anywhere }
