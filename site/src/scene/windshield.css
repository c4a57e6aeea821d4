.windshield { will-change: transform }

.drop { fill: url(#drop) }
.dry { visibility: hidden }

.wiper { fill: none; stroke: #04050b; stroke-linecap: round; stroke-linejoin: round }
.arm { stroke-width: 9 }
.frame { stroke-width: 4 }
.rubber { stroke-width: 8 }
.edge { stroke: var(--part); stroke-width: 2; opacity: 0.75 }
.halo { stroke: var(--part); stroke-width: 22; opacity: 0.3 }
.core { stroke: color-mix(in srgb, var(--part) 55%, white); stroke-width: 7 }
