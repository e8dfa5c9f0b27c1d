g, path, rect { transition: translate 0.8s, fill 0.8s, opacity 0.8s; }

.sun { fill: var(--sun); opacity: var(--sunshine); }
.clouds { fill: var(--clouds); opacity: 0.85; }
.overcast { fill: #75828f; opacity: var(--overcast); }
.water { fill: var(--water); }
.far { fill: var(--far); }
.land { fill: var(--land); }
.near { fill: #000; opacity: 0.15; }
.wall { fill: var(--wall); }
.gulls, .fence { fill: none; stroke: #3b3532; stroke-linecap: round; }
.fence { stroke-width: 3; }
