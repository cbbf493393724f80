.bench {
  container-type: inline-size;
  display: flex;
  flex-direction: column;
  outline: none;
  scroll-margin: 1rem;
}
.bench h2 { font-variant-numeric: tabular-nums; }
.controls { display: flex; gap: 0.15rem; }
.play { min-width: 6rem; }
