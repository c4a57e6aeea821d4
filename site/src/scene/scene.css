.scene { position: relative; overflow: clip; aspect-ratio: 2.7; background: var(--night); user-select: none }

@media (max-width: 50rem) { .scene { aspect-ratio: 1.9 } }
@media (max-width: 32rem) { .scene { aspect-ratio: 1.35 } }
