.checker {
  --code-min-height: min(16rem, 40vh);
  --code-max-height: 45vh;
  width: 39rem;
  max-width: calc(100vw - 1rem);
  margin-top: 8vh;
  max-height: 88vh;
  background: var(--paper);
}
form { grid-template-columns: minmax(0, 1fr); max-width: none; }
h2 { font: 700 1.5rem var(--font-math); }
p { margin: 0; }
