.option {
  display: flex;
  align-items: start;
  gap: 0.55rem;
  padding: 0.65rem 0.75rem;
  border: 1.5px solid var(--rule);
  border-radius: 10px;
  background: #fff;
  font-weight: 400;
  cursor: pointer;
  transition: border-color 0.15s, background-color 0.15s;
}

.option:hover { border-color: #c29468; }
.option:has(:checked) { border-color: var(--rust); background: #fdf0e2; }
input { flex: none; margin: 0.2rem 0 0; }
span { display: grid; gap: 0.15rem; font-size: 0.86rem; line-height: 1.35; color: var(--faded); }
strong { font-size: 0.98rem; color: var(--ink); }
