.wedge { fill: light-dark(#1b2a4a, #fff); fill-opacity: 0.14; }
.obstacles { fill: #e5261f; fill-opacity: 0.45; }
.strong .wedge { fill-opacity: 0.32; }
.strong .obstacles { fill-opacity: 0.8; }

/* It has room for its longest text, so that the page doesn't jump as the pointer moves. */
.readout {
  min-height: 1lh;
  margin: 0.4rem 0 0 var(--gutter);
  font-size: 0.85rem;
  font-variant-numeric: tabular-nums;
}

@media (width < 80rem) { .readout { min-height: 2lh; } }
@media (width < 40rem) { .readout { min-height: 3lh; margin-left: 0; } }
