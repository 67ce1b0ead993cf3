.land { stroke: var(--ink); stroke-width: 2.5; }
.sand { fill: #f8dfa2; }
.rock { fill: #8d8798; }
.hill { fill: color-mix(in srgb, var(--island) 60%, white); }
.painted { fill: var(--island); }
.wood { fill: #96643a; }
.leaves { fill: #3fa168; }
.wall { fill: var(--cream); }
.thatch { fill: #e9b54f; }
.sack { fill: #d5a468; }

.branch, .branch-edge, .trunk, .trunk-edge { fill: none; }
.branch { stroke: var(--island); stroke-width: 12; }
.branch-edge { stroke-width: 17; }
.trunk { stroke: #b9c1d4; stroke-width: 10; }
.trunk-edge { stroke: var(--ink); stroke-width: 14; }
.waving { animation: wave 0.9s ease-in-out infinite alternate; }

text, .emblem { color: var(--ink); fill: var(--ink); stroke: none; }
.bag-count { font-size: 38px; }
.caption { font-size: 16px; }
.sign { font-size: 26px; }

@keyframes wave { from { rotate: -8deg; } to { rotate: 14deg; } }
