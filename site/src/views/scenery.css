.tree { fill: light-dark(#3f7049, #4f8a5b); }
.trunk { fill: #6b4a32; }
.wall { fill: #fff8ea; stroke: #6b4a32; stroke-width: 0.4; }
.roof { fill: #b4492f; }
