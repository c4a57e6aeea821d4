.panel {
  display: flex;
  align-items: center;
  justify-content: space-between;
  gap: 0.75rem 1.5rem;
  min-height: var(--panel-height);
  padding: 0.5rem 1.5rem;
  border-top: 1px solid var(--rule);
  background: var(--dash);
}

.message { display: flex; align-items: center; gap: 1.25rem }
.message h2 { margin: 0; font-size: 1.4rem; line-height: 1.25 }
.message p { margin: 0; color: var(--dim) }
.message .notice { color: var(--signal); font-weight: 600 }

/* A name with heaps of accents would otherwise be drawn over the timeline. */
.message .race { overflow: clip; color: var(--ink); font-weight: 600; overflow-wrap: anywhere }

.points { flex: none; min-width: 4rem; font-size: 0.75rem; text-align: center }
.points b { display: block; color: var(--grade); font-size: 2.4rem; line-height: 1 }

.buttons { display: flex; flex: none; align-items: center; gap: 0.5rem }
.buttons button { min-width: 2.75rem; min-height: 2.75rem; touch-action: manipulation }
.buttons .primary { min-width: 9rem; font-weight: 650 }

/* On a narrow screen or an upright tablet, the buttons go under the words. Those have a least
   height, so that the main button keeps its spot as they change. */
@media (max-width: 40rem), (max-width: 50rem) and (orientation: portrait) {
  .panel {
    flex-direction: column;
    align-items: stretch;
    gap: var(--sideways-panel-gap, 0.5rem);
    padding: var(--sideways-panel-padding, 0.75rem) 1rem;
  }
  .message {
    align-items: start;
    gap: 0.5rem;
    min-height: var(--sideways-message-height, clamp(6.5rem, 15.5dvh, 9rem));
  }
  .message h2 { font-size: 1.15rem }
  .buttons { flex-wrap: wrap; justify-content: end; gap: 0.35rem }
  .buttons .primary { min-width: min(7.5rem, 30vw) }

  /* This button's words wrap before the row of buttons does. */
  .buttons .ghost {
    flex: 1 1 min-content;
    max-width: max-content;
    margin-right: auto;
    padding-inline: 0.25rem;
    line-height: 1.1;
    white-space: normal;
  }
}

/* Short */
@media (max-height: 32rem) {
  .panel { padding-inline: 1rem }
  .message:has(.race) { gap: 0.5rem; line-height: 1.3 }
  .message h2 { font-size: 1.15rem }
}

/* To keep the fog's four buttons in one row, an icon goes, and then some of the padding. */
@media (max-width: 23rem) { .buttons .ghost :global(svg) { display: none } }
@media (width < 20rem) { .panel { padding-inline: 0.75rem } }
