/* The years run from yellow through red to purple, clear of the ore's greens and blues. Every other
   one is darker, so that neighbors can be told apart even when there are a hundred. */
.year {
  --shade: 0;
  --color: oklch(calc(0.93 - 0.45 * var(--along) - var(--shade)) 0.14 calc(100 - 150 * var(--along)));
  fill: var(--color);
}

.even { --shade: 0.07; }

.halo, .year-end { fill: none; stroke-linejoin: round; stroke-linecap: round; }
.halo { stroke: white; stroke-width: 4.4; }
.year-end { stroke: #0b4fc4; stroke-width: 2.2; }

select { width: 10rem; }
.note { margin-inline-end: auto; }

.ramp { display: flex; flex: 0 1 27rem; height: 1.7rem; }
.ramp .year { display: flex; flex: 1; justify-content: center; min-width: 0; border-top: 0.55rem solid var(--color); }
small { font-size: var(--tick-size); color: var(--muted-foreground); }
