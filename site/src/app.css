/* The page's layouts, which place the header, the picture, the timeline and the panel. They're all
   in this file, and where two apply, the later one wins.

     Stacked    any screen                       each part is under the one before
     Squarer    up to 56rem wide                 the picture is cropped at its sides
     Narrow     up to 40rem wide                 the car runs from edge to edge
     Upright    up to 32rem wide                 the game fills the screen
     Wide       landscape, from 480px wide       the picture leaves room for the timeline
     Sideways   landscape, up to 32rem high      from 480px wide, the timeline is beside the picture

   Each part's own sheet only fits what's inside it to a screen that's narrow, or that's *short*,
   which is up to 32rem high. What it needs to know of Sideways comes in a `--sideways-` variable. */

/* Stacked */
.page {
  --header-height: 3.75rem;
  --low-header-height: 3rem;
  --panel-height: 6.25rem;
  --page-margin: 1rem;

  /* Its padding 0.35, legend 1.2, flag 1.4, track 7 and axis 1.6, rounded up for the car's border. */
  --timeline-height: 12rem;

  --widest-picture: 2.7;
  --room-above-timeline: calc(100dvh - var(--header-height) - var(--timeline-height));
  --room-with-panel: calc(var(--room-above-timeline) - var(--panel-height) - var(--page-margin));

  /* The picture keeps its shape, so the page narrows until all of it fits a low window. */
  width: min(100%, max(56rem, var(--room-with-panel) * var(--widest-picture)));
  margin-inline: auto;
  padding: 0 var(--page-margin) var(--page-margin);
  outline: none;
}

.car {
  overflow: clip;
  border: 1px solid var(--rule);
  border-radius: 20px;
  background: var(--dash);
}

.car :global(.scene) { aspect-ratio: var(--widest-picture) }

/* Squarer */
@media (max-width: 56rem) { .car :global(.scene) { aspect-ratio: 2.1 } }

/* Narrow */
@media (max-width: 40rem) {
  .page { padding: 0 }
  .car { border-inline: none; border-radius: 0 }
}

/* Upright. The timeline takes the room that's left, and the picture gives way if there's too
   little. */
@media (max-width: 32rem) {
  .page:has(:global(.scene)) { display: grid; grid-template: auto minmax(0, 1fr) / 100%; height: 100dvh }
  .car:has(:global(.scene)) {
    display: grid;
    grid-template: minmax(37vw, 69vw) 1fr max-content / 100%;
    overflow: visible;
  }
  .car :global(.scene) { aspect-ratio: auto }
}

/* Wide. The picture narrows as it gets shorter, or the signal and the dog would be cropped. */
@media (min-width: 480px) and (orientation: landscape) {
  .page { --picture-room: var(--room-above-timeline) }
  .car :global(.scene) {
    width: min(100%, var(--picture-room) * var(--widest-picture));
    max-height: var(--picture-room);
    margin-inline: auto;
  }
}

/* Sideways */
@media (max-height: 32rem) and (orientation: landscape) {
  /* Where the panel's buttons are under its words, they're as high as a result lets them be. A
     race's result is a heading of 1.44rem and three lines of 1.3rem, which this rounds up. */
  .page {
    --sideways-message-height: 5.4rem;
    --sideways-panel-gap: 0.25rem;
    --sideways-panel-padding: 0.4rem;
  }

  /* The least width is in pixels, since a larger font leaves even less room to stack the parts. */
  @media (min-width: 480px) {
    .page {
      /* The quarter is for the car's border. */
      --picture-room: calc(100dvh - var(--low-header-height) - 0.25rem);

      /* The timeline's padding 0.5, legend 1.1, flag 1.6 and axis 1.6, rounded up. */
      --around-track: 5rem;
      --sideways-track-height: min(5.5rem, var(--picture-room) - var(--around-track));

      /* The timeline has only two thirds of the width, so its words shrink sooner. */
      --sideways-legend-size: 2vw;
      --sideways-axis-size: 2.5vw;
    }

    .page:has(:global(.scene)) { height: auto }
    .car:has(:global(.scene)) {
      display: grid;
      grid-template: auto auto / minmax(0, 1fr) minmax(0, 2fr);
      align-items: center;
    }
    .car :global(.scene) { aspect-ratio: 1.45 }
    .car :global(.panel) { grid-column: 1 / -1 }
  }
}
