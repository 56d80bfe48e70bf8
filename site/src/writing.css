.handwriting { font: italic 1rem/1.3 var(--font-hand); color: #1d3f8f; }

.legacy {
  flex: 1 1 18rem;
  margin: 0;
  padding: 0;
  list-style: none;
  font: 1rem/1.35 var(--font-heading);
}

.legacy li { margin: 0.2rem 0; }
