.tree { fill: light-dark(#3f7049, #4f8a5b); }
.trunk { fill: #6b4a32; }
.wall { fill: #fff8ea; stroke: #6b4a32; stroke-width: 0.4; }
.roof { fill: #b4492f; }
.truck { fill: #f7b916; stroke: #5c4206; stroke-width: 0.3; }
.wheel { fill: #2b2118; stroke: #cdbfa8; stroke-width: 0.25; }
