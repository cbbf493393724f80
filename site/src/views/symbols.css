.fraction {
  position: relative;
  display: inline-grid;
  margin: -1em 0.12em; /* A fraction mustn't push its line off the others' baseline. */
  font-size: 0.78em;
  line-height: 1.12;
  text-align: center;
  vertical-align: middle;
}
.fraction > :first-child { padding-inline: 0.12em; border-bottom: 1px solid; }

.formula { margin: 0; font-size: 1.45em; line-height: 1.8; overflow-wrap: anywhere; }

/* A whole factor can be many lines long. */
.formula .unbroken:not(:has(.fraction)) { white-space: normal; }

.equation {
  display: grid;
  grid-column: span calc(var(--width) + 1);
  grid-template-columns: subgrid;
  align-items: center;
}
.equation > span { display: flex; align-items: center; justify-content: end; white-space: pre; }
.equation > :empty { min-width: 1.1em; }
.operator { margin-right: auto; }

.calculation {
  display: grid;
  grid-template-columns: auto repeat(var(--width), auto) auto;
  width: max-content;
  font-size: 1.15rem;
}
.line {
  display: grid;
  grid-column: 1 / -1;
  grid-template-columns: subgrid;
  align-items: center;
  min-height: 2.35rem;
}
.label { padding-right: 1.4em; color: var(--muted-foreground); text-align: right; }
.line:not(.result) + .result { border-top: 1.5px solid; }

@media screen and (max-width: 40rem) {
  .calculation { font-size: 1rem; }
  .label { padding-right: 0.8em; }
}

/* This shrinks to fit the paper. --ems allows for a matrix too, so it overstates the width. */
@media print {
  .calculation { font-size: min(1.15rem, 120vw / var(--ems)); }
}
