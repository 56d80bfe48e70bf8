.loaf-panel {
  display: grid;
  grid-template-columns: repeat(auto-fit, minmax(min(100%, 14.5rem), 1fr));
  align-items: center;
  gap: 0.75rem 1.25rem;
}

.tasting {
  display: grid;
  grid-template-columns: auto 1fr;
  align-items: baseline;
  gap: 0.4rem 0.75rem;
}

dd { margin: 0; font: 1.05rem/1.3 var(--font-heading); }
