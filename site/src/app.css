/* At the foot of a phone, toasts would hide this, and a double tap on "Hand it down" dismiss it. */
.not-saved {
  position: fixed;
  inset: 0.5rem 1rem auto;
  z-index: 10;
  display: flex;
  align-items: baseline;
  gap: 1rem;
  width: fit-content;
  margin: 0 auto;
  padding: 0.7rem 1rem;
  border-radius: 14px;
  background: var(--ink);
  color: var(--sheet);
}

.not-saved button { flex: none; color: inherit; text-decoration: underline; }
