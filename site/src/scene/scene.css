.scene { position: relative; overflow: clip; aspect-ratio: 2.7; background: var(--night); user-select: none }

@media (max-width: 56rem) { .scene { aspect-ratio: 2.1 } }
@media (max-width: 32rem), (max-height: 32rem) { .scene { aspect-ratio: 1.45 } }

/* On a phone, the picture makes room for a notice on the title screen. */
@media (max-width: 32rem) { :global(.car:has(.notice)) .scene { aspect-ratio: 1.8 } }
