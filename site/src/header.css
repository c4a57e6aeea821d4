header { display: flex; flex-wrap: wrap; align-items: center; gap: 0 1.25rem; min-height: 3.75rem; padding-inline: 0.5rem }

h1 { flex: 1; margin: 0; font-family: var(--font-title); font-size: 1.65rem; font-weight: 600; white-space: nowrap }
h1 span { color: var(--part) }
h1 i { color: var(--dim); font-weight: 400 }

.tools { display: flex }

.progress { display: flex; align-items: center; justify-content: space-between; gap: 1rem }
.progress ol { display: flex; gap: 0.3rem; margin: 0; padding: 0; list-style: none }
.progress li {
  display: grid;
  place-items: center;
  width: 1.9rem;
  height: 1.9rem;
  margin: 0;
  border: 1px solid var(--rule);
  border-radius: 50%;
  font-size: 0.75rem;
  font-weight: 700;
}
.progress li[aria-current="step"] { border-color: #ff6b5e; background: radial-gradient(#ff4545 30%, #ff454522 36%) }
.progress li[data-grade] { border-color: var(--grade); background: none; color: var(--grade) }

.total { margin: 0; color: var(--dim); white-space: nowrap }
.total b { display: inline-block; min-width: 3ch; color: var(--ink); font-size: 1.15rem }

@media (max-width: 50rem) {
  header { padding-inline: 1rem }
  h1 { font-size: 1.25rem; line-height: 3.25rem }
  .progress { order: 1; width: 100%; padding-bottom: 0.6rem }
}
