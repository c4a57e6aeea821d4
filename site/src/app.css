.page {
  /* The picture keeps its shape, so the page narrows until all of it fits a short window. */
  width: min(100%, max(56rem, (100dvh - 23rem) * 2.7));
  margin-inline: auto;
  padding: 0 1rem 1rem;
  outline: none;
}

.car {
  overflow: clip;
  border: 1px solid var(--rule);
  border-radius: 20px;
  background: var(--dash);
}

@media (max-width: 40rem) {
  .page { padding: 0 }
  .car { border-inline: none; border-radius: 0 }
}

/* On a phone that's upright, the timeline takes the room that's left, and the picture gives way if
   there's too little. */
@media (max-width: 32rem) {
  .page:has(:global(.scene)) { display: grid; grid-template: auto minmax(0, 1fr) / 100%; height: 100dvh }
  .car:has(:global(.scene)) {
    display: grid;
    grid-template: minmax(37vw, 69vw) 1fr max-content / 100%;
    overflow: visible;
  }
}

/* On a phone that's held sideways, the timeline goes beside the picture. The least width is in
   pixels, since a larger font leaves even less room to stack them. */
@media (max-height: 32rem) and (min-width: 480px) and (orientation: landscape) {
  .page:has(:global(.scene)) { height: auto }
  .car:has(:global(.scene)) {
    display: grid;
    grid-template: auto auto / minmax(0, 1fr) minmax(0, 2fr);
    align-items: center;
  }
}
