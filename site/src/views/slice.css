.slice {
  display: grid;
  grid-template-columns: var(--gutter) minmax(0, 1fr);
}

.axis { position: relative; }

.axis span {
  position: absolute;
  right: 6px;
  translate: 0 -50%;
  font-size: var(--tick-size);
  color: var(--muted-foreground);
  white-space: nowrap;
}

.picture {
  position: relative;
  container-type: inline-size;
  border-radius: 6px;
  background: linear-gradient(var(--sky), var(--horizon) 22%);
}

svg { display: block; width: 100%; border-radius: inherit; cursor: crosshair; touch-action: pinch-zoom; user-select: none; }

/* A touch that began on a shape would be lost to the page if that shape were taken away. */
svg > * { pointer-events: none; }
svg:focus-visible { outline-offset: -2px; }

.shallow { stop-color: var(--waste); }
.deep { stop-color: var(--waste-deep); }
.joints { fill: none; stroke: rgb(40 25 10 / 0.13); stroke-width: 0.5; }
.speck { fill: #14213d; stroke: white; stroke-width: 0.5; }
.hatch-ground { fill: var(--protected); }
.hatch { stroke: var(--protected-line); stroke-width: 1; }

.rock { fill: var(--rock); }
.rock[data-rock="protected"] { fill: url(#hatching); }

/* A ghost of the ore stays in the pit, to show what it was dug for. */
.dug { fill: var(--horizon); fill-opacity: 0.74; }

.outline {
  fill: none;
  stroke: var(--outline);
  stroke-width: 1.8;
  stroke-linejoin: round;
  stroke-linecap: round;
}

.brush { fill: rgb(255 255 255 / 0.55); filter: drop-shadow(0 0 0.8px black); }
