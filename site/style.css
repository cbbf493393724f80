@import "stet/look";

@palette { color: #2b4fa3; gray: warm }

/* The method writes in blue, and the student in orange. */
:root {
  --desk: light-dark(#f3eee3, #16171b);
  --paper: light-dark(#fffdf8, #202228);
  --grid: light-dark(#2b4fa314, #9db8ff12);
  --method: light-dark(#2b4fa3, #93b1fa);
  --student: light-dark(#b8470b, #ffa566);
  --highlight: light-dark(#ffe98a, #5c4a0d);
  --highlight-edge: light-dark(#c99700, #e0b531);
  --font-size: 15px;
  --font-math: "STIX Two Text", Cambria, "Times New Roman", "Liberation Serif", serif;
  --font-heading: var(--font-math);
}

/* Each row has a color, which its line or plane shares. */
.ink-0 { --ink: light-dark(#1668c9, #6cb0ff); }
.ink-1 { --ink: light-dark(#c92a6d, #ff82b4); }
.ink-2 { --ink: light-dark(#0a8060, #4fd6ab); }
.ink-3 { --ink: light-dark(#7a45d1, #bd9aff); }
.ink-4 { --ink: light-dark(#8a6a00, #e3c24f); }
.ink-5 { --ink: light-dark(#55636f, #b0bec9); }

html, body { background: var(--desk); }
main {
  display: grid;
  grid-template-columns: minmax(0, 1fr);
  gap: 1rem;
  max-width: 78rem;
  margin-inline: auto;
  padding: 1.25rem 1.5rem 4rem;
}

.masthead {
  display: flex;
  flex-wrap: wrap;
  gap: 0.75rem;
  align-items: center;
  justify-content: space-between;
}
.masthead h1 { font-size: clamp(1.7rem, 4vw, 2.2rem); letter-spacing: -0.01em; }
.systems { display: flex; flex-wrap: wrap; gap: 0.4rem; align-items: center; }
.systems .own { border-color: var(--method); color: var(--method); font-weight: 600; }
.pill { border: 1px solid var(--border); border-radius: 1rem; background: var(--paper); }
.pill[aria-pressed="true"] { background: var(--foreground); color: var(--paper); }

.spread { display: flex; flex-wrap: wrap; gap: 1rem; }
.spread > * { flex: 1 1 19rem; min-width: 0; }
.spread > :first-child { flex: 2 1 38rem; }

.sheet {
  border: 1px solid var(--border);
  border-radius: 0.75rem;
  background: var(--paper);
  box-shadow: 0 1px 2px #0000000d, 0 8px 24px -16px #00000033;
}
.sheet > header {
  display: flex;
  flex-wrap: wrap;
  gap: 0.25rem 1rem;
  align-items: center;
  justify-content: space-between;
  min-height: 3.4rem;
  padding: 0.5rem 1.25rem;
  border-bottom: 1px solid var(--border);
}
.sheet h2 { font: 700 1.3rem var(--font-math); }
.sheet :is(h2, h3, p) { margin: 0; }

/* A panel goes under the matrix, and has some words beside a calculation. */
.panel {
  display: flex;
  flex-wrap: wrap;
  gap: 0.75rem 2rem;
  align-items: center;
  min-height: 9.5rem;
  padding: 1rem 1.25rem;
  border-top: 1px solid var(--border);
}
.prose { display: grid; flex: 1 1 17rem; gap: 0.4rem; align-content: start; min-width: 0; }
.eyebrow {
  color: var(--method);
  font: 600 0.72rem var(--font-sans);
  letter-spacing: 0.08em;
  text-transform: uppercase;
}
.eyebrow.yours { color: var(--student); }
.why { color: var(--muted-foreground); overflow-wrap: anywhere; }
.math { font-family: var(--font-math); font-variant-emoji: text; }
.scroller { max-width: 100%; overflow: auto hidden; }

/* Its top and its width are fixed, so its buttons stay under the pointer as it grows. */
.form-dialog {
  width: 39rem;
  max-width: calc(100vw - 1rem);
  margin-top: 8vh;
  max-height: 88vh;
  background: var(--paper);
}
.form-dialog form { grid-template-columns: minmax(0, 1fr); max-width: none; }
.form-dialog h2 { font: 700 1.5rem var(--font-math); }

/* A line could otherwise break between a sign and its number. */
.unbroken { white-space: nowrap; }

@media (max-width: 40rem) {
  :root { --cell: 2.1em; --gutter: 0.6em; }
  main { padding-inline: 0.5rem; }
  .sheet > header, .panel { padding-inline: 0.75rem; }
}

/* A printout is the result and the journal, ready to hand in. */
@media print {
  main { display: block; }
  .tools, .systems, .controls, .invitation, .routes { display: none !important; }
}
