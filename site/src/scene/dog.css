.dog { --coat: #c98a4e; --patch: #6e4024; --cream: #f3ddbd; stroke-linecap: round }
.dog.asleep { --coat: #6a5041; --patch: #3f2c26; --cream: #857b75; --part: #744762 }

.shadow { fill: #05060b; opacity: 0.6 }
.coat { fill: var(--coat) }
.saddle, .ear { fill: var(--patch) }
.bib { fill: var(--cream) }
.tail { fill: none; stroke: var(--patch); stroke-width: 9 }
.leg { stroke: color-mix(in srgb, var(--coat) 86%, black); stroke-width: 16 }
.paw { stroke: var(--cream); stroke-width: 16 }
.collar { fill: none; stroke: var(--part); stroke-width: 7 }
.dark { fill: #1a1114 }
.glint { fill: white }
.line { fill: none; stroke: #1a1114; stroke-width: 2.2 }
text { fill: var(--dim); font-size: 20px; font-style: italic }

.ball { fill: color-mix(in srgb, var(--part) 60%, black) }
.ball.lit { fill: color-mix(in srgb, var(--part) 60%, white) }
.halo { fill: var(--part); fill-opacity: 0.3; stroke: var(--part); stroke-width: 3 }
