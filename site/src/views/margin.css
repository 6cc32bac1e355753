/* The titles shrink to fit a narrow panel. If they still don't, a whole tab moves down a row. */
.leaves { container-type: inline-size; flex: none; flex-wrap: wrap; padding-inline: 0.4rem; gap: 0 0.3rem }
.leaves :global([role=tab]) { flex: auto; justify-content: center; height: 2.7rem; font-size: clamp(0.75rem, 4.2cqi, 0.93rem); white-space: nowrap }

.leaf { flex: 1; min-height: 0; margin: 0; padding: 0.8rem; overflow-y: auto }
