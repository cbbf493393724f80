.help { width: 46rem; max-width: calc(100vw - 1rem); background: var(--paper); }
h2 { outline: none; font: 700 1.5rem var(--font-math); }
.columns { --column-width: 14rem; }
p { margin: 0 0 0.8rem; }
mark { background: var(--highlight); color: inherit; }
