.routes { --lane-height: 2rem; outline: none; }
.routes > header { min-height: 0; padding-block: 0.7rem 0; border: 0; }
.chart { display: flex; padding: 0.35rem 0.5rem 0.7rem; }

ul { flex: none; margin: 0; padding: 0; list-style: none; }
li { display: flex; align-items: center; height: var(--lane-height); margin: 0; }
li, .stop { --pen: var(--method); }
.yours { --pen: var(--student); }
strong { color: var(--pen); }

/* The look gives a pressed button the theme's highlight, and leaves the colors inside it alone. */
@media (forced-colors: active) {
  .name > :is(strong, .why) { color: inherit; }
}

.scroller { flex: 1; padding-inline: 1.25rem; }
.map {
  position: relative;
  min-width: calc(var(--steps) * 1.2rem);
  height: calc(var(--lanes) * var(--lane-height));
}
.map > svg { position: absolute; width: 100%; height: 100%; overflow: visible; }
path { fill: none; stroke: var(--input); stroke-width: 1.5; vector-effect: non-scaling-stroke; }
.run-out { stroke-dasharray: 2 5; }
.travelled { stroke: var(--method); stroke-width: 3.5; }

.map .stop, .terminus {
  position: absolute;
  top: calc((var(--lane, 0) + 0.5) * var(--lane-height));
  display: grid;
  place-items: center;
  width: 1.6rem;
  height: 1.6rem;
  min-height: 0;
  padding: 0;
  border-radius: 50%;
  background: none;
  translate: -50% -50%;
}
.stop::before {
  content: "";
  width: 0.8rem;
  height: 0.8rem;
  border: 2px solid var(--pen);
  border-radius: 50%;
  background: var(--paper);
}
.stop.written::before { background: var(--pen); }
.stop.yours::before { border-radius: 2px; rotate: 45deg; }
.stop:hover, .stop[aria-current="true"] { box-shadow: inset 0 0 0 2px var(--pen); }
.terminus { left: 100%; background: var(--success); color: var(--paper); font-size: 0.8rem; }

@media (max-width: 40rem) {
  .name {
    flex-direction: column;
    gap: 0;
    align-items: start;
    padding-block: 0;
    font-size: 0.72rem;
    line-height: 1.15;
  }
  .scroller { padding-inline: 0.9rem; }
}
