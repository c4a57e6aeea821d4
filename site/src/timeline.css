/* app.css adds up this part's heights, as `--timeline-height` and `--around-track`. */
.timeline { padding: 0.35rem 1.5rem 0 }

.legend {
  display: flex;
  flex-wrap: wrap;
  gap: 0 1.25rem;
  margin: 0;
  padding: 0;
  list-style: none;
  font-size: 0.85rem;
  font-weight: 600;
  white-space: nowrap;
}
.legend li { color: var(--part) }
.legend li::before {
  content: "";
  display: inline-block;
  width: 3px;
  height: 0.8em;
  margin-right: 0.45em;
  border-radius: 2px;
  background: currentColor;
}
.legend small { color: var(--dim); font-size: inherit; font-weight: 400 }

.track { position: relative; height: 7rem; margin-top: 1.4rem; container-type: inline-size }
.track svg {
  position: absolute;
  bottom: 0;
  width: 100%;
  height: 100%;
  overflow: visible;
  transition: height 0.3s;
}
.track line { vector-effect: non-scaling-stroke; stroke-linecap: round }
.ground { stroke: #46516b }
.strikes { stroke: var(--part); stroke-width: 3; transition: scale 0.5s }

/* The strikes fold down under the ground, to make room for the ribbons. */
.traced .strikes { scale: 1 -0.22 }
.ribbon {
  fill: var(--part);
  fill-opacity: 0.6;
  stroke: var(--part);
  stroke-width: 0.75;
  vector-effect: non-scaling-stroke;
  animation: appear 0.7s;
}
@keyframes appear { from { opacity: 0 } }
.bead { stroke: var(--part); stroke-width: 11 }

.mist {
  position: absolute;
  inset: 0;
  border-radius: 0 10px 10px 0;
  background: linear-gradient(90deg, #c5d3ea14, #c5d3ea0a);
  transition: background-color 0.8s;
}
.open .mist { background-color: #c5d3ea1c }
.track:has(:focus-visible) .mist { outline: 1px solid #c5d3ea70 }

.playhead { position: absolute; inset-block: 0; border-left: 1px solid #ffffff70 }

.marker { position: absolute; inset: 0; cursor: crosshair; touch-action: none; user-select: none }
.marker p {
  position: absolute;
  inset: 0 0 20% 33.3%;
  display: grid;
  place-items: center;
  margin: 0;
  padding: 0 1rem;
  text-align: center;
  pointer-events: none;
}

.flag { position: absolute; inset-block: 0; width: 0; pointer-events: none }
.flag::before {
  content: "";
  position: absolute;
  inset: -0.3rem -1px;
  background: var(--flag);
  box-shadow: 0 0 12px var(--flag);
}
.flag span {
  position: absolute;
  z-index: 1;
  padding: 0.1rem 0.55rem;
  border-radius: 6px;
  background: var(--flag);
  color: var(--night);
  font-size: 0.8rem;
  font-variant-numeric: tabular-nums;
  white-space: nowrap;
}
.flag.mark { --flag: var(--ink) }
.flag.mark span { bottom: 100% }
.flag.meeting { --flag: var(--go) }
.flag.meeting span { top: 100% }

/* A friend's label has a row of its own at the top of the track, and the drawing makes room. The
   pole is dashed, so that another on the same tick shows through. */
.flag.friend { --flag: var(--friend) }
.flag.friend::before {
  top: 0.2rem;
  background: repeating-linear-gradient(var(--flag) 0 7px, transparent 0 12px);
}
.track:has(.friend) svg { height: calc(100% - 1.1rem) }

/* A long name wraps, and the time stays beside it. */
.flag.friend span {
  top: 0.15rem;
  display: flex;
  align-items: center;
  gap: 0.3em;
  width: max-content;
  max-width: 100cqw;
}
.flag.friend bdi { max-height: 2lh; overflow: hidden; white-space: normal; line-break: anywhere }

.axis { position: relative; height: 1.6rem; color: var(--dim); font-size: 0.75rem }
.axis span { position: absolute; top: 0.2rem; translate: -50%; white-space: nowrap }
.axis span:first-child { translate: 0 }
.axis span:last-child { translate: -100% }
.axis .covered { visibility: hidden }

/* Color is what tells the rhythms and the flags apart, so in a contrast theme the timeline keeps its
   own, on the ground that they were chosen for. */
@media (forced-colors: active) {
  .timeline { forced-color-adjust: none; background: var(--night); color: var(--ink) }
}

/* Narrow or short */
@media (max-width: 40rem), (max-height: 32rem) {
  .timeline { display: flex; flex-direction: column; padding: 0.5rem 1rem 0 }
  .legend { gap: 0 0.6rem; font-size: min(0.75rem, var(--sideways-legend-size, 3vw)) }
  .track { flex: auto; height: var(--sideways-track-height, 5.5rem); margin-top: 1.6rem }
  .bead { stroke-width: 8 }
  .axis { font-size: min(0.75rem, var(--sideways-axis-size, 4vw)) }

  /* A tick is thinner than a strike here, so without lanes close strikes would hide each other. */
  .strikes { stroke-width: 2; transform: translateY(calc(-1 * var(--lift))) scaleY(var(--squeeze)) }

  /* The meeting's label is too wide here to fit between the axis's. */
  .track:has(.meeting) + .axis { visibility: hidden }
}
