.street { filter: blur(0.6px); transform-origin: 50% 10%; will-change: scale }

.shows-red { --lamp: #ff4545 }
.shows-amber { --lamp: #ffc233 }
.shows-green { --lamp: var(--go) }

/* Each street has its own glow in the sky. */
.alder { --city: #4b3f80 }
.canal { --city: #24607e }
.foundry { --city: #85463c }
.kennel { --city: #6b3a78 }
.harbor { --city: #2c6a6c }
.market { --city: #803c62 }
.orchard { --city: #3f54a0 }
.city-glow { stop-color: var(--city) }

.warm { color: #ffc678; --glow: url(#glow-warm); --smear: url(#smear-warm) }
.cool { color: #86c5ff; --glow: url(#glow-cool); --smear: url(#smear-cool) }
.rose { color: #ff8a8a; --glow: url(#glow-rose); --smear: url(#smear-rose) }
.glow { fill: var(--glow) }
.smear { fill: var(--smear); opacity: 0.4 }
#lamp-glow { color: var(--lamp) }
#brake-glow { color: #ff3030 }

.walls { fill: #111631 }
.windows { fill: #ffd796; opacity: 0.5 }
.lane-lines { stroke: #c9d2ee; stroke-width: 3; stroke-dasharray: 34 30; opacity: 0.25 }

.car-in-front { transform-origin: 675px 260px }
.shows-green .car-in-front {
  scale: 0.08;
  opacity: 0;
  transition: scale 3s ease-in-out 0.5s, opacity 0.8s 2.8s;
}
.tires { fill: #05060c }
.body { fill: #151a2e; stroke: #3a4368; stroke-width: 1.5 }
.rear-window { fill: #2b3358 }
.plate { fill: #8c8a86 }
.brake-light { fill: #ff6b5e }

.pole { fill: none; stroke: #080a15; stroke-width: 7 }
.sign { fill: #14614a; stroke: #b9d6cb; stroke-width: 1.2 }
text { fill: #eaf6f1; font-size: 14px; font-weight: 600; text-anchor: middle }
.housing { fill: #080a15; stroke: #272d48; stroke-width: 2 }
.lamp { fill: #1b2036 }
.lamp.lit { fill: color-mix(in srgb, var(--lamp) 80%, white) }
