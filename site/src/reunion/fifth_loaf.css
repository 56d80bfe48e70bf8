.pooling, #fifth-loaf { width: min(100%, 48rem); margin: 0 auto; }
.pooling { padding: 0; list-style: none; }

li {
  display: grid;
  grid-template-columns: 7.5rem minmax(0, 1fr);
  gap: 0.5rem 1rem;
  margin: 0;
  padding: 1rem 0;
  border-top: 1px solid var(--rule);
}

h3 { font-size: 1.2rem; }
.round { --portrait-size: 2.4rem; display: grid; gap: 0.55rem; }
.standing { font: 1.05rem/1.4 var(--font-heading); color: var(--faded); }
.settlement { display: flex; align-items: start; gap: 0.7rem; }
.settlement p { display: grid; align-self: center; }
.outcome { font: 600 1.05rem/1.4 var(--font-heading); }
.aside { text-align: left; }
.margin { font: 0.9rem/1.5 var(--font-heading); color: var(--faded); }
q { font: italic 0.95rem var(--font-hand); color: #1d3f8f; }
.unbaked { padding: 1.5rem 0; text-align: center; color: var(--faded); }

@media (max-width: 47.5em) {
  li { grid-template-columns: minmax(0, 1fr); }
  .round { --portrait-size: 2rem; }
}
