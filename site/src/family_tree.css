.family { position: sticky; top: 1.5rem; display: grid; gap: 0.5rem; }

.name {
  margin-bottom: 0.7rem;
  font: italic 1.2rem/1.2 var(--font-heading);
  text-align: center;
  color: var(--rust);
}

.tree { position: relative; height: 30rem; }
.tree > svg { width: 100%; height: 100%; }

.tree > svg path {
  fill: none;
  stroke: #bca888;
  stroke-width: 1.5;
  stroke-dasharray: 2 4;
  vector-effect: non-scaling-stroke;
}

.tree > svg .travelled { stroke: #94734a; stroke-dasharray: none; }

.relative {
  --portrait-size: 2.5rem;
  position: absolute;
  display: grid;
  justify-items: center;
  gap: 0.15rem;
  width: 3.3rem;
  padding: 0;
  translate: -50%;
  font-size: 0.78rem;
  line-height: 1.2;
}

.relative:disabled { opacity: 0.5; filter: grayscale(0.9); }
.relative:enabled:hover { --portrait-ring: #c29468; }
.relative[aria-current] { --portrait-ring: var(--rust); font-weight: 700; color: var(--rust); }

.tiny-slice {
  position: absolute;
  top: 1.25rem;
  right: -0.2rem;
  width: 1.65rem;
  filter: drop-shadow(0 0 1px #fff);
}

@media (max-width: 67.5em) {
  .family { position: static; width: min(100%, 20rem); margin: 1rem auto 0; }
}

@media (max-height: 43.75em) {
  .family { position: static; }
}
