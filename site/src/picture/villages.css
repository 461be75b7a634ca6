.houses { fill: var(--clay); transition: fill 0.9s; }
.doors { stroke: var(--window, #6b4528); stroke-width: 2; }
.meadow { fill: #9cc06a; opacity: 0.6; }
.fields { fill: #7fa860; opacity: 0.7; }
.stem { fill: none; stroke: #7a5a40; stroke-width: 1.6; }
.leaves { fill: none; stroke: #3f7552; stroke-width: 2.4; stroke-linecap: round; }
