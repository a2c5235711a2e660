header { display: flex; flex-wrap: wrap; gap: 0 1rem; align-items: center; justify-content: space-between; }
h2 { margin: 0; font-size: 1.05rem; }

.scale { margin-left: var(--gutter); }
@media (width < 40rem) { .scale { margin-right: 8px; } }

.charts { position: relative; display: grid; gap: 0.5rem; cursor: ew-resize; touch-action: pan-y pinch-zoom; user-select: none; }

figure {
  position: relative;
  margin: 0;
  border-top: 1px dashed var(--border);
  border-bottom: 1px solid var(--input);
}

svg { display: block; width: 100%; height: 3.4rem; }

figcaption { position: absolute; top: 0.15rem; left: 0.1rem; margin: 0; font-size: 0.8rem; color: var(--muted-foreground); }

.top, .ticks span { position: absolute; font-size: var(--tick-size); color: var(--muted-foreground); white-space: nowrap; }
.top { right: calc(100% + 6px); translate: 0 -50%; }

.worth {
  fill: color-mix(in srgb, var(--chart-1) 18%, transparent);
  stroke: var(--chart-1);
  stroke-width: 1.5px;
  vector-effect: non-scaling-stroke;
}

stop { stop-color: var(--band); }

.now { position: absolute; inset-block: -0.6rem 0; width: 2px; translate: -1px; background: var(--outline); }

.joins span { position: absolute; bottom: 0.2rem; translate: -50%; line-height: 0; }

/* The slider is wider than the charts by its thumb, so that the thumb stays on the line. */
input.slider { position: relative; z-index: 1; display: block; width: calc(100% + 16px); max-width: none; margin: 0 -8px; }

.ticks { position: relative; height: 0.9rem; margin-top: 0.2rem; }
.ticks span { translate: -50%; }
.ticks span:first-child { translate: 0; }
.ticks span:last-child { translate: -100%; }
