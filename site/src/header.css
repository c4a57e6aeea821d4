header {
  display: flex;
  align-items: center;
  gap: 1.25rem;
  min-height: var(--header-height);
  padding-inline: 0.5rem;
}

h1 { flex: 1; margin: 0; font-family: var(--font-title); font-size: 1.65rem; font-weight: 600 }
h1 span { color: var(--part); white-space: nowrap }
h1 i { color: var(--dim); font-weight: 400 }

.tools { display: flex }

.progress { display: flex; align-items: center; justify-content: space-between; gap: 1rem }
.progress ol { display: flex; gap: 0.3rem; margin: 0; padding: 0; list-style: none }
.progress li {
  display: grid;
  place-items: center;
  width: 1.9rem;
  height: 1.9rem;
  margin: 0;
  border: 1px solid var(--rule);
  border-radius: 50%;
  font-size: 0.75rem;
  font-weight: 700;
}
.progress li[aria-current="step"] { border-color: #ff6b5e; background: radial-gradient(#ff4545 30%, #ff454522 36%) }
.progress li[data-grade] { border-color: var(--grade); background: none; color: var(--grade) }

.total { margin: 0; color: var(--dim); white-space: nowrap }
.total b { display: inline-block; min-width: 3ch; color: var(--ink); font-size: 1.15rem }

/* A contrast theme takes away the red lamp. */
@media (forced-colors: active) { .progress li[aria-current="step"] { border-width: 3px } }

/* The header gives up room in three steps, each of which adds to the one before. First it gets
   lower, as it also does on a short screen. */
@media (max-width: 50rem), (max-height: 32rem) {
  header { min-height: var(--low-header-height) }
  h1 { font-size: 1.25rem }
}

/* Then smaller lights and the score take the place of the name. */
@media (max-width: 44rem) {
  header { gap: 0.5rem; padding-left: 1rem }
  header:has(.progress) h1 { position: absolute; clip-path: inset(50%) }
  .progress { flex: 1; gap: 0.5rem }
  .progress ol { gap: 2px }
  .progress li { width: 1.55rem; height: 1.55rem; font-size: 0.65rem }
}

/* Then the gaps close, and the lights may be squeezed. */
@media (max-width: 22rem) {
  header { gap: 0; padding-inline: 0.5rem 0 }
  h1 { line-height: 1.1 }
  .progress { gap: 0.25rem; min-width: 0 }
  .progress ol, .progress li { min-width: 0 }
}

/* While all that shares one row, there's no room for the word "Score". */
@media (20rem <= width <= 44rem) { .total span { display: none } }

/* Here the lights no longer fit beside the buttons, so they have a row of their own. */
@media (width < 20rem) {
  header:has(.progress) { flex-wrap: wrap; padding-bottom: 0.25rem }
  .progress { display: contents }
  .progress ol { order: 1; justify-content: space-between; width: 100%; padding-right: 0.5rem }
  .total { flex: 1 }
}
