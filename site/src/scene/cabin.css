.cabin { will-change: transform }

.pillars { fill: #090b13; fill-rule: evenodd }
.dash-edge { fill: none; stroke: #424c70; stroke-width: 2 }
.recess { fill: #080a11; stroke: #283049; stroke-width: 2 }
.slats { stroke: #222940; stroke-width: 4; stroke-linecap: round }

.dial { fill: #0d111c; stroke: #2f3a58; stroke-width: 2 }
.notch { stroke: #7f92ba; stroke-width: 2 }
.needle { stroke: #e8604f; stroke-width: 3; stroke-linecap: round; transition: rotate 2s ease-in-out 0.5s }
.hub { fill: #2f3a58 }

#signal-glow stop { stop-color: var(--part) }
.arrow { fill: #2a2112; stroke: #6d5120; stroke-width: 2; stroke-linejoin: round }
.arrow.lit { fill: var(--part); stroke: #ffe9bd }
