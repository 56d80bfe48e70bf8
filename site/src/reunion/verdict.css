.verdicts { grid-template-columns: repeat(auto-fit, minmax(8.5rem, 1fr)); }
.reckoning, .goals { display: grid; gap: 0.75rem; }
.response { font-size: 1.3rem; color: var(--rust); }
h3 { font-size: 1.3rem; }

.last-word {
  max-width: 40rem;
  margin: 1.25rem auto 1rem;
  font-size: 1.25rem;
  font-style: italic;
  text-align: center;
}

.likeness {
  display: grid;
  grid-template-columns: repeat(auto-fit, minmax(8rem, 1fr));
  gap: 1rem;
  margin: 0.75rem 0 0;
  padding: 0;
}

.likeness li { display: grid; justify-items: center; gap: 0.25rem; margin: 0; }
.tally { font-size: 0.9rem; color: var(--faded); }
.pips { display: flex; gap: 3px; }

.pips i {
  width: 0.75rem;
  height: 1rem;
  border: 1.5px solid #b59a72;
  border-radius: 5px 5px 2px 2px;
}

.pips .kept { border-color: #5d371b; background: #82502b; }

.goals ul { margin: 0; }
.done { color: var(--faded); }
