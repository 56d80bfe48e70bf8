.hero {
  position: relative;
  display: grid;
  min-height: 100dvh;
  background: #232a4d;
  color: #fff7e8;
}

.backdrop { position: absolute; inset: 0; }

.words {
  position: relative;
  max-width: 38rem;
  padding: clamp(1.5rem, 9vh, 6rem) 0 0 clamp(1.25rem, 6vw, 6rem);
}

.words .eyebrow { color: #f3cf9b; }

h1 {
  margin: 0.5rem 0 1rem;
  font-size: clamp(2.3rem, 5vw, 4rem);
  line-height: 1.03;
  color: inherit;
}

.words .prose { margin-bottom: 1.5rem; font-size: 1.3rem; text-shadow: 0 1px 8px #141830; }
.words button { border: 0; background: #ffd98f; color: #35200c; font-weight: 600; }
.hours { font-style: italic; }

.first-loaf {
  position: relative;
  display: grid;
  grid-template-columns: minmax(0, 22rem) minmax(0, 42rem);
  justify-content: center;
  align-items: center;
  gap: 2rem;
  padding: 2.5rem 1.25rem;
  animation: appear 0.8s ease-out;
}

.first-loaf button { align-self: start; }

@keyframes appear {
  from { opacity: 0; }
}

@media (max-width: 47.5em) {
  .hero { grid-template-rows: auto minmax(20rem, 1fr); }
  .backdrop { position: relative; order: 1; mask-image: linear-gradient(transparent, #000 25%); }
  .words { padding-right: 1.25rem; }
  .words .prose { font-size: 1.1rem; }
  .first-loaf { grid-template-columns: minmax(0, 1fr); }
}
