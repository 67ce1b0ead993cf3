.zenith { stop-color: var(--zenith); }
.horizon { stop-color: var(--horizon); }
.sun { fill: #fff6cf; stroke: #fff6cf55; stroke-width: 44; }
.clouds { fill: var(--cloud); animation: drift var(--cloud-time) linear infinite; }

.swell { animation: roll 5s linear infinite; }
.far { fill: color-mix(in srgb, var(--sea) 70%, var(--horizon)); animation-duration: 13s; }
.middle { fill: color-mix(in srgb, var(--sea) 86%, var(--horizon)); animation-duration: 8s; }
.near { fill: var(--sea); stroke: #ffffffb0; stroke-width: 4; }

.drops { stroke: #ffffff60; stroke-width: 2; }
.rainfall { pointer-events: none; animation: fall 0.35s linear infinite; }

.great-wave { transition: translate 0.8s, scale 0.8s; }
.water { fill: color-mix(in srgb, var(--sea) 75%, #10305c); }
.streak { fill: none; stroke: #ffffff50; stroke-width: 4; }
.foam { fill: #f4fdff; }
.splash { scale: 0; transform-origin: 0 40px; animation: burst 0.8s 0.45s ease-out; }

@keyframes drift { to { translate: -1200px; } }
@keyframes roll { to { translate: -160px; } }
@keyframes fall { to { translate: 0 150px; } }
@keyframes burst { 35% { scale: 1.1; } to { scale: 1.4 0; } }
