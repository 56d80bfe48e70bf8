/* At the foot of the screen, these would cover "Hand it down", and toasts would cover them. */
.saving-notices {
  position: sticky;
  top: 0;
  z-index: 10;
  display: grid;
  width: fit-content;
  margin: 0 auto;
}

.notice {
  display: flex;
  align-items: baseline;
  justify-content: space-between;
  gap: 1rem;
  margin: 0.5rem 1rem 0;
  padding: 0.7rem 1rem;
  border-radius: 14px;
  background: var(--ink);
  color: var(--sheet);
}

.notice button { flex: none; color: inherit; text-decoration: underline; }
