.solved { color: var(--success); }
.impossible, .wrong { color: var(--destructive); }

ul { margin: 0; padding: 0; list-style: none; }
li { margin: 0; }
.answer, .member { overflow: auto hidden; line-height: 1.9; }
.answer { font-size: 1.5rem; }
ul.answer { display: flex; flex-wrap: wrap; gap: 0 1.3em; }

.free { display: flex; gap: 0.75rem; align-items: center; font-size: 1.15rem; }
.free input { width: 11rem; }

.check { display: grid; gap: 0.25rem; min-width: min(16rem, 100%); }
.member, .substitutions { font-size: 1.15rem; overflow-wrap: anywhere; }
