.scene { position: relative; overflow: clip; aspect-ratio: 2.7; background: var(--night); user-select: none }

@media (max-width: 56rem) { .scene { aspect-ratio: 2.1 } }
@media (max-height: 32rem) { .scene { aspect-ratio: 1.45 } }

/* On a phone that's upright, app.css sets its height. */
@media (max-width: 32rem) { .scene { aspect-ratio: auto } }
