.summary { --pictures-share: 40%; padding: 1.5rem; background: var(--background) }

.top { display: flex; flex-wrap: wrap; align-items: center; gap: 1rem 1.75rem; margin-bottom: 1.25rem }
.top p { margin: 0; color: var(--dim) }
.top .race { overflow: clip; color: var(--ink); font-size: 1.15rem; font-weight: 600; overflow-wrap: anywhere }
.final b { color: var(--grade); font-family: var(--font-title); font-size: 4.25rem; line-height: 1 }
.standing { flex: 1 1 14rem }
.standing h2 { margin: 0; font-size: 1.4rem; outline: none }
.top .row { align-items: end }
.top label { width: 11rem }
.top button, .top input { min-height: 2.75rem }
.top .primary { font-weight: 650 }

/* Each column is as wide as its figures need, in any font. */
.summary :global(table) { table-layout: auto; min-width: 0 }

/* The pictures have a share of the table, and never less than 200 pixels inside their padding. Only
   a heading that sorts can be given a class, so this one goes by its label, which no friend's is
   mistaken for since theirs is numeric. */
.summary :global(th[aria-label="How it played out"]:not(.numeric)) {
  width: var(--pictures-share);
  min-width: calc(200px + 1.5rem);
}

/* The table closes with a wide column of points, which are the friend's if there's a race and
   otherwise the player's. Its heading is only as high as its words. */
.summary :global(th):has(.closing) { width: 8rem; min-width: 4.5rem }
.closing, .closing :global(*) { height: auto }

/* A friend's name wraps in its column's heading, where the table would cut it short. */
.friends-name, .friends-name :global(*) { text-align: end; white-space: normal; overflow-wrap: anywhere }

.street-name { font-weight: 600 }
.street-name, .wait, .miss { white-space: nowrap }
.scored { color: var(--grade); font-size: 1.15rem }
.theirs { font-size: 1.15rem }

/* The margin shows the whole of a line that's at the end of the timeline. */
svg { display: block; width: 100%; height: 2.9rem; overflow: clip; overflow-clip-margin: 2px }
.hidden-part { fill: #c5d3ea0f }
.ribbon { fill: var(--part); opacity: 0.7 }
line { stroke: currentColor; stroke-width: 2.5; vector-effect: non-scaling-stroke }
.mark { color: var(--ink) }
.meeting { color: var(--go) }

/* It's dashed, so that another line on the same tick shows through. */
.friend { color: var(--friend); stroke-dasharray: 6 4 }

.key {
  display: flex;
  flex-wrap: wrap;
  justify-content: center;
  gap: 0.5rem 1.5rem;
  margin: 1rem 0 0;
  font-size: 0.8rem;
}
.key span { padding-left: 0.5em; border-left: 2.5px solid }
.key .friend { overflow: clip; border-left-style: dashed; overflow-wrap: anywhere }

/* In a contrast theme, the pictures and their key keep their colors, as the timeline does. The
   ribbons fade, so that the lines stand out from them. */
@media (forced-colors: active) {
  svg, .key { forced-color-adjust: none; background: var(--night) }
  svg { box-shadow: 0 0 0 3px var(--night) }
  .ribbon { opacity: 0.45 }
  .key { padding: 0.5rem }
}

@media (max-width: 56rem) { .summary { --pictures-share: 30%; padding: 1rem } }

@media (max-width: 40rem) {
  .top .row, .top button { flex: 1 1 auto }
  .top label { width: 100% }
}
