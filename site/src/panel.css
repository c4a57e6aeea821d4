.panel {
  display: flex;
  align-items: center;
  justify-content: space-between;
  gap: 0.75rem 1.5rem;
  min-height: 6.25rem;
  padding: 0.5rem 1.5rem;
  border-top: 1px solid var(--rule);
}

.message { display: flex; align-items: center; gap: 1.25rem }
.message h2 { margin: 0; font-size: 1.4rem; line-height: 1.25 }
.message p { margin: 0; color: var(--dim) }

.points { flex: none; min-width: 4rem; font-size: 0.75rem; text-align: center }
.points b { display: block; color: var(--grade); font-size: 2.4rem; line-height: 1 }

.buttons { display: flex; flex: none; align-items: center; gap: 0.5rem }
.buttons button { min-width: 2.75rem; min-height: 2.75rem; touch-action: manipulation }
.buttons .primary { min-width: 9rem; font-weight: 650 }

@media (max-width: 50rem) {
  .panel { flex-direction: column; align-items: stretch; padding: 1rem }
  .message { align-items: start; gap: 0.75rem; min-height: 7.5rem }
  .message h2 { font-size: 1.2rem }
  .buttons { flex-wrap: wrap; justify-content: center }
  .buttons .primary { order: -1; width: 100% }
}
