.journal { --margin: 3.25rem; overflow: hidden; }
ol { margin: 0; padding: 0; list-style: none; }

/* The red line is the margin of a ruled page. */
li, .unwritten {
  padding: 0.8rem 1rem 0.8rem calc(var(--margin) * 1.35);
  background: linear-gradient(#e0525266, #e0525266) var(--margin) 0 / 1px 100% no-repeat;
}
li {
  position: relative;
  display: flex;
  flex-wrap: wrap;
  gap: 0.5rem 1.5rem;
  align-items: center;
  margin: 0;
  border-bottom: 1px solid var(--border);
  break-inside: avoid;
}

/* Checked working can run to a thousand steps, which are too many to lay out at once. */
@media screen {
  li:nth-child(n + 80) { content-visibility: auto; contain-intrinsic-height: auto 15rem; }
}
.current { background-color: var(--grid); }
.count {
  position: absolute;
  left: 0;
  width: var(--margin);
  color: var(--muted-foreground);
  font-size: 1.25rem;
  text-align: center;
}
.prose { flex: 0 1 21rem; gap: 0.1rem; }

.rows-after { flex: 1 1 auto; min-width: 0; font-size: 1.05rem; }
.name { color: var(--ink); }
.changed { background: color-mix(in srgb, var(--ink) 11%, transparent); }

@media (max-width: 40rem) {
  .journal { --margin: 1.7rem; }
  .rows-after { font-size: 0.9rem; }
}
@media print {
  button, .unwritten { display: none; }
  .prose { flex-basis: 14rem; }
}
