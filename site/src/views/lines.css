svg { overflow: hidden; }
.rule { stroke: var(--border); }
.axis { stroke: var(--input); }
text { fill: var(--muted-foreground); font: 11px var(--font-math); }
.name { fill: var(--foreground); font-size: 15px; font-style: italic; }
line { stroke: var(--ink); stroke-width: 2.5; opacity: 0.85; }
