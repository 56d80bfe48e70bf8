.recipe-card {
  padding: 0.9rem 1rem 1.1rem;
  border-radius: 5px;
  background:
    radial-gradient(circle at 88% 12%, transparent 30px, #9a6a2a22 32px, #9a6a2a14 36px, transparent 39px),
    radial-gradient(ellipse at 6% 96%, #a8742c30, transparent 28%),
    #f8ecca;
  box-shadow: inset 0 0 28px #b98d4540, 0 1px 2px #3b260f40, 0 8px 18px -8px #3b260f70;
  color: #4b2a10;
  font: italic 1.02rem/1.3 var(--font-hand);
  rotate: -0.7deg;
}

.fresh {
  background: #fffef8;
  box-shadow: 0 1px 2px #3b260f40, 0 8px 18px -8px #3b260f70;
  color: #1d3f8f;
  rotate: none;
}

.title {
  margin: 0;
  padding: 0 0.4rem 0.3rem;
  border-bottom: 3px double #b5533c99;
  font-size: 1.5rem;
}

ol { margin: 0; padding: 0; list-style: none; }
li { margin: 0; padding: 0.2rem 0; border-bottom: 1px solid #7d9cb655; }

button {
  display: block;
  width: 100%;
  padding: 0.1rem;
  border-radius: 4px;
  font: inherit;
  color: inherit;
  text-align: left;
}

button:hover { background: #f3d58a66; }
button[aria-pressed="true"] { background: #f3c95f99; box-shadow: -4px 0 0 var(--rust); }
.line { display: inline-block; padding: 0.14rem 0.4rem; }

.hand-2, .hand-3, .hand-4, .hand-5, .hand-6 {
  box-shadow: 0 1px 2px #3b260f66;
  animation: paste 0.35s ease-out;
}

.hand-2 { background: #e2cc9f; color: #38342f; rotate: 0.7deg; }
.hand-3 { background: #fffef8; color: #1d3f8f; rotate: -0.6deg; }

.hand-4 {
  background: #efe2a9;
  color: #222;
  font: 0.86rem/1.5 "Courier New", "Liberation Mono", monospace;
  rotate: 0.5deg;
}

.hand-5 {
  background: #23443a;
  color: #fff;
  font: 600 0.74rem/1.7 var(--font-sans);
  text-transform: uppercase;
  letter-spacing: 0.05em;
}

.hand-6 {
  background: #ffc9d4;
  color: #4a1240;
  font: 500 0.95rem/1.4 var(--font-sans);
  rotate: -1deg;
}

.note {
  display: block;
  padding: 0 0.3rem 0.1rem 1.5rem;
  font-size: 0.88rem;
  text-align: right;
  rotate: -1deg;
  animation: paste 0.35s ease-out;
}

.note::before { content: "↖ " / ""; }
.ink-2 { color: #4d4944; }
.ink-3 { color: #1d3f8f; }
.ink-4 { color: #a32222; }
.ink-5 { color: #1c6047; }
.ink-6 { color: #7a2470; }

@keyframes paste {
  from { opacity: 0; scale: 1.15; }
}
