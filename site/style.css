@import "stet/look";

@palette { color: #9c3f1c; gray: warm }

:root {
  --font-heading: "Iowan Old Style", "Palatino Linotype", Palatino, Georgia, "Liberation Serif", serif;
  --font-hand: "Segoe Print", "Bradley Hand", "Chalkboard SE", Georgia, "Liberation Serif", serif;
  --font-size: 16px;
  --radius: 10px;
  --paper: #f5ecdb;
  --sheet: #fffaf0;
  --rule: #dfd0b4;
  --ink: #2e2117;
  --faded: #6b5945;
  --rust: #9c3f1c;
}

body, .app { background: var(--paper); color: var(--ink); }
.app { min-height: 100dvh; }
:root:has(#first-loaf, #loaf, #reckoning) { scroll-behavior: smooth; }
:where(main h1, main h2, main h3, main p) { margin: 0; }
h1, h2, h3 { font-family: var(--font-heading); font-weight: 600; letter-spacing: 0; }
[tabindex="-1"]:focus { outline: none; }

.prose { font: 1.15rem/1.5 var(--font-heading); }
.aside { font: italic 1.02rem/1.4 var(--font-heading); text-align: center; color: var(--rust); }

.eyebrow {
  font: 600 0.75rem/1.4 var(--font-sans);
  letter-spacing: 0.09em;
  text-transform: uppercase;
  color: var(--faded);
}

.panel {
  padding: 1.1rem 1.25rem;
  border: 1px solid var(--rule);
  border-radius: 14px;
  background: var(--sheet);
}

.question { display: block; min-width: 0; }

.question legend {
  float: left;
  display: grid;
  gap: 0.1rem;
  width: 100%;
  margin: 0 0 0.7rem;
  padding: 0;
  font: 1.15rem/1.35 var(--font-heading);
}

.options {
  clear: both;
  display: grid;
  grid-template-columns: repeat(auto-fit, minmax(10.5rem, 1fr));
  gap: 0.55rem;
}

.options.pairs { grid-template-columns: repeat(auto-fit, minmax(max(13rem, 40%), 1fr)); }

.chapter {
  display: grid;
  grid-template-columns: minmax(0, 1fr) 14rem;
  align-items: start;
  gap: 2rem;
  max-width: 86rem;
  margin: 0 auto;
  padding: 1.5rem 1.5rem 3rem;
}

/* Columns are sized in rem, so breakpoints are in em, and both grow with the default font. */
@media (max-width: 67.5em) {
  .chapter { grid-template-columns: minmax(0, 1fr); padding-inline: 1rem; }
}

button.onward { height: auto; padding: 0.75rem 1.4rem; font-size: 1.05rem; white-space: normal; }

@media (prefers-reduced-motion: reduce) {
  *, ::before, ::after {
    animation: none !important;
    transition: none !important;
    scroll-behavior: auto !important;
  }
}

.comparison { --row-background: var(--sheet); }
.comparison th { font: 600 1.1rem var(--font-heading); color: var(--ink); }
.comparison mark { padding: 0.1rem 0.3rem; margin-left: -0.3rem; background: #fbe0a8; }
.comparison table { width: 100%; table-layout: fixed; }
.comparison td { white-space: normal; font-size: 0.93rem; }
.comparison .row-title { font-weight: 600; color: var(--faded); }
