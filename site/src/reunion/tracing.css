.tracing {
  display: grid;
  grid-template-columns: minmax(17rem, 22rem) minmax(0, 1fr);
  align-content: start;
  align-items: start;
  gap: 1.75rem;
}

.trace { display: grid; gap: 0.6rem; }
.trace :global(h3) { font-size: 1.45rem; line-height: 1.2; }

.trace-row { display: flex; margin: 0.5rem 0; padding: 0; list-style: none; }

.trace-row li {
  position: relative;
  flex: 0 1 5.25rem;
  display: grid;
  justify-items: center;
  margin: 0;
  font-size: 0.85rem;
}

.trace-row li:first-child { --portrait-ring: var(--rust); font-weight: 700; color: var(--rust); }

.trace-row li + li::before {
  content: "";
  position: absolute;
  top: 1.5rem;
  right: calc(50% + 1.75rem);
  width: calc(100% - 3.5rem);
  border-top: 2px solid #bca888;
}

@media (max-width: 47.5em) {
  .tracing { grid-template-columns: minmax(0, 1fr); }
  .trace-row { --portrait-size: 2.6rem; }
}

/* Six generations have to fit across a phone. */
@media (max-width: 26.25em) {
  .trace-row { --portrait-size: 2.1rem; }
  .trace-row li, .trace-row small { font-size: 0.75rem; }
  .trace-row li + li::before { top: 1rem; right: calc(50% + 1.2rem); width: calc(100% - 2.4rem); }
}
