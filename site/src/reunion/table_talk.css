.talk {
  display: grid;
  gap: 1.9rem;
  width: min(100%, 48rem);
  margin: 0 auto;
  padding: 0;
  list-style: none;
}

li { display: grid; gap: 0.55rem; margin: 0; }
