.picture { display: flex; flex-direction: column; }

.legend { display: flex; gap: 0.6rem; font-size: 1.1rem; }
.legend i { border-bottom: 3px solid; color: var(--ink); }
.legend .absent { padding-bottom: 3px; border-style: none; opacity: 0.5; }

.drawing { display: grid; flex: 1; place-items: center; padding: 0.5rem; }
.drawing :global(svg) { width: 100%; max-width: 21rem; height: auto; }
.drawing :global(.solution) { fill: var(--foreground); stroke: var(--paper); stroke-width: 2; }
.caption { min-height: 3.4rem; padding: 0 1.25rem 0.75rem; font-size: 0.875rem; }
.caption span { display: block; overflow-wrap: anywhere; }
