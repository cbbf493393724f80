.row { --gap: 0.5rem 1.5rem; }
.stepper { display: flex; align-items: center; }
.stepper span { min-width: 6.5rem; text-align: center; }

.cells { display: flex; gap: 0.3rem; align-items: center; padding: 0.25rem; font-size: 1.2rem; }
.cells input {
  flex: 0 1 6rem;
  width: 4rem;
  min-width: 2.6rem;
  padding-inline: 0.2rem;
  font: inherit;
  text-align: center;
}
.random { margin-right: auto; }
