.reunion { display: grid; grid-template-columns: minmax(0, 1fr); gap: 2.75rem; }
header { margin-bottom: -1.5rem; }
h1 { margin: 0.1rem 0 0.35rem; font-size: 2.4rem; }
section { display: grid; grid-template-columns: minmax(0, 1fr); gap: 0.9rem; }
h2 { font-size: 1.6rem; }

.spread {
  display: grid;
  grid-template-columns: repeat(4, 1fr);
  overflow: hidden;
  border-radius: 16px;
  background: #d3e3e6;
}

/* Each place has its own stretch of the checked tablecloth, so that the table can wrap on a phone. */
figure {
  display: grid;
  margin: 0;
  padding: 1.25rem 0.2rem 1.6rem;
  background:
    repeating-linear-gradient(90deg, #b5483533 0 6.25%, transparent 0 12.5%) bottom / 100% 34% no-repeat,
    repeating-linear-gradient(#b5483533 0 11px, transparent 0 22px) bottom / 100% 34% no-repeat,
    linear-gradient(#fffaf0, #fffaf0) bottom / 100% 34% no-repeat;
}

figcaption {
  --portrait-size: 5rem;
  display: grid;
  justify-items: center;
  font: 0.95rem/1.25 var(--font-heading);
  color: #43525a;
}

figcaption strong { margin-top: 0.4rem; font-size: 1.25rem; color: var(--ink); }

@media (max-width: 47.5em) {
  .spread { grid-template-columns: 1fr 1fr; }
  figure { padding-bottom: 1rem; }
  figcaption { --portrait-size: 3.75rem; }
}
