.grid path { stroke: #8a795a66; }
.grid text { fill: #6f6148; }
.traced { fill: none; stroke: #211e1b; stroke-linejoin: round; }
.corner { fill: white; stroke: #211e1b; cursor: move; }
.corner.latest { fill: var(--offer); }
.arrow { fill: none; stroke-linecap: round; stroke-linejoin: round; }
.sides { fill: #4a4031; font-weight: 700; text-anchor: middle; }
