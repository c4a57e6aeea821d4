.scene { position: relative; overflow: clip; aspect-ratio: 2.7; background: var(--night); user-select: none }

@media (max-width: 56rem) { .scene { aspect-ratio: 2.1 } }

/* On a phone that's upright, app.css sets its height. */
@media (max-width: 32rem) { .scene { aspect-ratio: auto } }

/* On a wide screen, it leaves room for the header and for the timeline under it. It narrows as it
   gets shorter, or the signal and the dog would be cropped. */
@media (min-width: 480px) and (orientation: landscape) {
  .scene {
    --room: calc(100dvh - 15.75rem);
    width: min(100%, var(--room) * 2.7);
    max-height: var(--room);
    margin-inline: auto;
  }
}

/* Here the timeline is beside it. */
@media (max-height: 32rem) and (min-width: 480px) and (orientation: landscape) {
  .scene { --room: calc(100dvh - 3.25rem); aspect-ratio: 1.45 }
}
