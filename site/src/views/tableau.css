.tableau {
  display: grid;
  grid-template-columns: auto repeat(var(--width), auto) repeat(var(--width), auto) auto;
  width: max-content;
  margin-inline: var(--tableau-margin, 0);
}
.tableau-row {
  display: grid;
  grid-column: 1 / -1;
  grid-template-columns: subgrid;
  align-items: center;
  height: 2.4em;
  padding-inline: 0.3em 0.6em;
  border-radius: 0.4em;
}
.contradiction { color: var(--destructive); }

/* Each row draws its own piece of the two brackets. */
.entries {
  position: relative;
  display: grid;
  grid-column: span var(--width);
  grid-template-columns: subgrid;
  align-self: stretch;
  margin-inline: 0.5em var(--gutter, 1.5em);
  padding-inline: 0.2em;
}
.entries::before, .entries::after {
  content: "";
  position: absolute;
  inset-block: 0;
  width: 0.35em;
  border: 0 solid var(--foreground);
}
.entries::before { left: 0; border-left-width: 2px; }
.entries::after { right: 0; border-right-width: 2px; }
.tableau-row:first-child .entries::before,
.tableau-row:first-child .entries::after { border-top-width: 2px; }
.tableau-row:last-child .entries::before,
.tableau-row:last-child .entries::after { border-bottom-width: 2px; }

.entry { display: grid; place-items: center; min-width: var(--cell, 2.6em); white-space: nowrap; }
.entry:last-child { border-left: 1px solid var(--input); }
.entry > span {
  display: flex;
  align-items: center;
  justify-content: center;
  min-width: 2em;
  height: 2em;
  padding-inline: 0.25em;
  border: 2px solid transparent;
  border-radius: 1em;
}
.zero { color: var(--muted-foreground); }
.pivot > span { border-color: var(--highlight-edge); background: var(--highlight); }
.cleared > span { border: 2px dashed var(--highlight-edge); }

/* Forced colors would paint the transparent ring, which is only there to keep room for one. */
@media (forced-colors: active) {
  .entry:not(.pivot, .cleared) > span { padding-inline: calc(0.25em + 2px); border-style: none; }
}

/* Each equation shares its row's columns, and is moved down by the height of the matrix. */
.equation-name { display: none; color: var(--ink); text-align: right; }
@media screen and (max-width: 40rem) {
  .stacked {
    --drop: calc(var(--height) * 2.4em + 0.4em);
    grid-template-columns: auto repeat(var(--width), auto) auto;
    padding-bottom: var(--drop);
  }
  .stacked .tableau-row > :global(*) { grid-area: 1 / 1; }
  .stacked .tableau-row > .entries,
  .stacked .tableau-row > :global(.equation) { grid-column: 2 / -1; margin-inline: 0.5em 0; }
  .stacked .entry:last-child { grid-column: span 2; }
  .equation-name { display: block; }
  .equation-name, .stacked :global(.equation) { position: relative; top: var(--drop); }
}

/* Paper doesn't scroll, so wide rows are set in smaller type. */
@media print {
  .tableau { font-size: min(1em, 75vw / var(--ems)); }
}
