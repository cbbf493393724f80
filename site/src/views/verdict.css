.verdict { outline: none; scroll-margin: 1rem; }
.verdict > header { flex-wrap: nowrap; }
.findings {
  display: grid;
  grid-template-columns: minmax(0, 1fr);
  gap: 0.4rem;
  padding: 1rem 1.25rem;
}
p { overflow-wrap: anywhere; }

.pair { display: flex; flex-wrap: wrap; gap: 0.75rem 3rem; margin-bottom: 0.4rem; }
.copied { display: grid; gap: 0.3rem; min-width: 0; font-size: 1.05rem; }
.name { min-width: 2em; text-align: right; }
.name b { margin-right: 0.15em; }

/* Here only a marked row has a color. */
.copied .copied-row { --ink: currentColor; color: inherit; }
.copied .marked { color: var(--destructive); outline: 2px dashed; outline-offset: -2px; }

@media (max-width: 40rem) {
  .findings { padding-inline: 0.75rem; }
  .copied { font-size: 0.9rem; }
}
@media print {
  button { display: none; }
}
