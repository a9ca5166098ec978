.selection { margin: 0; overflow-wrap: anywhere; }
