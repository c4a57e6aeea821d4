h2 { outline: none }
ol { display: grid; gap: 0.6rem; padding-left: 1.25rem; color: var(--dim) }
b { color: var(--part, var(--ink)) }
