.leaves { flex: none; min-height: 2.7rem; padding-inline: 0.8rem; gap: 0.9rem }

/* Three titles don't fit on one line of a narrow panel. */
.leaves :global([role=tab]) { flex: 0 1 auto; height: auto; min-width: 0; padding-block: 0.2rem; line-height: 1.15; white-space: normal }

.leaf { flex: 1; min-height: 0; margin: 0; padding: 0.8rem; overflow-y: auto }
