.leaves { flex: none; min-height: 2.7rem; padding-inline: 0.8rem }
.leaf { flex: 1; min-height: 0; margin: 0; padding: 0.8rem; overflow-y: auto }
