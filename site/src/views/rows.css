.rows {
  --tableau-margin: auto;
  padding: 1.1rem 0.5rem;
  font-size: clamp(0.95rem, 3.3cqi, 1.55rem);
  background:
    linear-gradient(var(--grid) 1px, transparent 1px) 0 -1px / 20px 20px,
    linear-gradient(90deg, var(--grid) 1px, transparent 1px) -1px 0 / 20px 20px;
}
.invitation {
  display: flex;
  flex-wrap: wrap;
  gap: 0.3rem 0.75rem;
  align-items: center;
  justify-content: center;
  padding-top: 0.8rem;
  color: var(--muted-foreground);
  font-size: 0.875rem;
  text-align: center;
}
.invitation button { border-color: var(--student); color: var(--student); }
.handle { color: var(--ink); }

@media (prefers-reduced-motion: no-preference) {
  .rewritten { animation: rewrite 1.4s ease-out; }
  .swapped { animation: swap 0.55s ease-in-out; }
}
@keyframes rewrite { from { background: color-mix(in srgb, var(--ink) 30%, transparent); } }
@keyframes swap { from { translate: 0 calc(var(--distance) * 100%); } }
