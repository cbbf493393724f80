svg { cursor: grab; touch-action: pan-y; user-select: none; -webkit-user-select: none; }
polygon { fill: var(--ink); fill-opacity: 0.4; stroke: var(--ink); stroke-linejoin: round; }
polyline { fill: none; stroke: var(--input); stroke-opacity: 0.35; }
.axis { stroke-opacity: 1; }
.shared { stroke: var(--foreground); stroke-opacity: 1; stroke-width: 2.5; stroke-linecap: round; }
text { fill: var(--foreground); font: italic 16px var(--font-math); text-anchor: middle; }
.tip { fill: var(--muted-foreground); font: 11px var(--font-sans); text-anchor: end; }
