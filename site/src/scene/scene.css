/* Its size and its shape go by the page's layout, in app.css. */
.scene { position: relative; overflow: clip; background: var(--night); user-select: none }
