.lane { display: block; width: 100%; aspect-ratio: var(--lane-shape); }

.cloud { fill: #fff; opacity: 0.85; }
.hill { fill: #b3cf9f; }
.hill.distant { fill: #bcd6c6; }
.hedge, .tree { fill: #8fb583; }
.trunk { fill: #8c8a6c; }
.field { fill: #c5dc9c; }
.track { fill: #ead9b4; }
.pebble { fill: #d6c298; }
.tuft { fill: none; stroke: #9dbd72; stroke-width: 1.2; stroke-linecap: round; }
.tuft.near { stroke: #5f8f42; }
.verge { fill: #8db85f; }
.flower { fill: #ffe780; }

.wall { fill: #9c4433; }
.plank { stroke: #843628; }
.footing { fill: #a9a295; }
.trim { fill: #f3ead8; }
.window { fill: #3b3a40; stroke: #f3ead8; stroke-width: 3; }
.door { fill: #8a392b; stroke: #f3ead8; stroke-width: 4; stroke-linejoin: round; }
