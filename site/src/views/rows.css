.rows {
  --tableau-margin: auto;
  flex: 1;
  align-content: center;
  padding: 1.1rem 0.5rem;
  font-size: clamp(0.95rem, 100cqi / var(--ems), 1.55rem);
  background:
    linear-gradient(var(--grid) 1px, transparent 1px) 0 -1px / 20px 20px,
    linear-gradient(90deg, var(--grid) 1px, transparent 1px) -1px 0 / 20px 20px;
}
.invitation {
  display: flex;
  flex-wrap: wrap;
  gap: 0.3rem 0.75rem;
  align-items: center;
  justify-content: center;
  padding-top: 0.8rem;
  color: var(--muted-foreground);
  font-size: 0.875rem;
  text-align: center;
}
.invitation button { border-color: var(--student); color: var(--student); }
.hint { min-width: min(21rem, 100%); }

.live-row { cursor: grab; user-select: none; -webkit-user-select: none; }
.live-row:hover { background: color-mix(in srgb, var(--ink) 8%, transparent); }
.live-row.target {
  background: color-mix(in srgb, var(--student) 12%, transparent);
  outline: 2px dashed var(--student);
  outline-offset: -2px;
}
.live-row.dragged {
  z-index: 1;
  background: var(--paper);
  box-shadow: 0 0 0 1.5px var(--ink), 0 4px 12px #0004;
  cursor: grabbing;
  scale: 0.86;
  translate: 0 var(--offset);
}

.handle { display: flex; align-items: center; align-self: stretch; color: var(--ink); }
.handle :global(svg) { width: 0.75em; opacity: 0.55; }

/* A finger drags a row by its label or its entries, and can still scroll by its equation. */
.handle, .live-row :global(.entries) { touch-action: pan-x; }

@media (prefers-reduced-motion: no-preference) {
  .rewritten { animation: rewrite 1.4s ease-out; }
  .swapped { animation: swap 0.55s ease-in-out; }
}
@keyframes rewrite { from { background: color-mix(in srgb, var(--ink) 30%, transparent); } }
@keyframes swap { from { translate: 0 calc(var(--distance) * 100%); } }
